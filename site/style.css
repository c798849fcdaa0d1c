@import "stet/look";
@palette { color: #e8b04a; gray: warm }

:root { --font-heading: "Iowan Old Style", Palatino, Georgia, serif; --radius: 10px; }
html, body { margin: 0; height: 100%; overflow: hidden; background: #1b2440; }
/* The toolbar comes no farther up the window than its reach, and notices and cards stop short of that. */
main { --toolbar-reach: 7.75rem; --switch-height: 2rem; color: white; user-select: none; -webkit-user-select: none; }
main:has(#spare) { --toolbar-reach: calc(7.75rem + var(--switch-height)); }
canvas { position: fixed; inset: 0; width: 100%; height: 100%; touch-action: none; }
canvas.aiming { cursor: crosshair; }
#crosshair {
  position: fixed; z-index: 1; width: 1.5rem; height: 1.5rem; translate: -50% -50%; opacity: 0; pointer-events: none;
  border: 2px solid white; border-radius: 50%; outline: 2px solid #10141e; outline-offset: 0;
  background: radial-gradient(circle, white 1.5px, #10141e 2px 3px, transparent 3.5px);
}
#crosshair:focus { opacity: 1; }
.sorry { position: fixed; inset: 40% 0 auto; text-align: center; }

header {
  position: fixed; inset: 0 auto auto 0; padding: 1rem 12rem 5rem 1.25rem; pointer-events: none;
  background: radial-gradient(farthest-side at 0 0, rgb(20 28 70 / 62%), rgb(20 28 70 / 40%) 50%, transparent);
  text-shadow: 0 1px 2px rgb(16 20 48 / 80%);
}
h1 { margin: 0; font-size: clamp(1.2rem, 4vw, 1.7rem); font-weight: 500; }
header p { margin: 0.15rem 0 0; font-variant-numeric: tabular-nums; }

.panel { background: rgb(16 20 30 / 84%); border-radius: 14px; }

aside {
  position: fixed; top: 1rem; right: 1rem; width: 15.5rem; padding: 0.8rem 1rem; font-size: 0.85rem;
  max-height: calc(100dvh - 1rem - var(--toolbar-reach)); overflow-y: auto;
}
aside h2 { margin: 0; font-size: 1.2rem; font-weight: 500; color: #8ff5e4; }
aside button { position: absolute; top: 0.5rem; right: 0.5rem; }
aside p { margin: 0.1rem 0 0.5rem; }
aside dl { display: grid; gap: 0.1rem 1.2rem; margin: 0; }
aside dl div { display: flex; justify-content: space-between; gap: 0.5rem; }
aside dt { color: rgb(255 255 255 / 70%); font-size: inherit; font-weight: inherit; }
aside dd { margin: 0; font-variant-numeric: tabular-nums; }

footer { position: fixed; inset: auto 0.5rem 0.9rem; display: grid; justify-items: center; gap: 0.4rem; pointer-events: none; }
#hint, #keys { margin: 0; padding: 0.15rem 0.8rem; border-radius: 12px; background: rgb(16 20 30 / 60%); font-size: 0.85rem; text-align: center; }
#waiting { margin: 0; padding: 0.3rem 0.7rem; border-radius: 12px; background: #10141e; color: #f0c06a; font-size: 1rem; text-align: center; text-wrap: balance; }
#spare { align-content: center; align-items: center; min-height: var(--switch-height); padding: 0 0.8rem; border-radius: 14px; background: rgb(16 20 30 / 84%); color: inherit; font-size: 0.85rem; pointer-events: auto; }
main:not(:has(#crosshair:focus)) #keys { display: none; }
footer .panel { display: flex; flex-wrap: wrap; justify-content: center; align-items: center; gap: 0.2rem 0.5rem; padding: 0.35rem; pointer-events: auto; }
footer button { color: inherit; }
footer button[aria-pressed=true] { background: #f0c06a; color: #241a08; }
footer .panel label { gap: 0; width: 11.5rem; font-size: 0.75rem; font-weight: 400; font-variant-numeric: tabular-nums; }
footer .panel input { min-height: 0; height: 1.1rem; touch-action: none; }
.tools, .actions { display: flex; gap: 0.15rem; }
.toasts { --toasts-inset: auto 1rem 9rem auto; max-height: calc(100dvh - 14rem) !important; overflow-y: auto; }

@media (any-pointer: coarse) {
  main { --switch-height: 2.75rem; }
}

/* The toolbar wraps in a narrow window, so notices go under the heading. */
@media (max-width: 1150px) {
  .toasts { --toasts-inset: 5rem 1rem auto auto; max-height: calc(100dvh - 5rem - var(--toolbar-reach)) !important; }
}

/* Save and Open have room for their words in a wide window, and on a row of their own. */
@media (480px < width <= 1150px) {
  .optional-label { position: absolute; width: 1px; height: 1px; overflow: hidden; clip-path: inset(50%); }
  footer button:has(.optional-label) { aspect-ratio: 1; padding: 0; }
}

@media (max-width: 640px) {
  main { --toolbar-reach: 10rem; }
  footer .panel { row-gap: 0; padding: 0.25rem; }
  .tools { width: 100%; }
  .tools button { flex: 1; flex-direction: column; gap: 0.1rem; height: auto; padding: 0.25rem 0; font-size: 0.75rem; }
  .actions button:not(.icon) { padding-inline: 0.5rem; font-size: 0.85rem; }
  header { right: 0; padding-right: 0.5rem; font-size: 0.8rem; }
  main:has(aside) header { display: none; }
  aside { inset: 0.5rem 0.5rem auto; width: auto; font-size: 0.75rem; }
  aside dl { grid-template-columns: 1fr 1fr; }
}

/* The toolbar may have a third row here, and the switch stands on that. */
@media (max-width: 560px) {
  main:has(#spare) { --toolbar-reach: calc(10.25rem + var(--switch-height)); }
}
