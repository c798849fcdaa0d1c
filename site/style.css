@import "stet/look";
@palette { color: #e8b04a; gray: warm }

:root { --font-heading: "Iowan Old Style", Palatino, Georgia, serif; --radius: 10px; }
html, body { margin: 0; height: 100%; overflow: hidden; background: #1b2440; }
main { color: white; user-select: none; -webkit-user-select: none; }
canvas { position: fixed; inset: 0; width: 100%; height: 100%; touch-action: none; }
.sorry { position: fixed; inset: 40% 0 auto; text-align: center; }

header {
  position: fixed; top: 1rem; left: 1.25rem; right: 1.25rem; pointer-events: none;
  text-shadow: 0 1px 2px rgb(16 20 48 / 70%), 0 0 14px rgb(16 20 48 / 70%);
}
h1 { margin: 0; font-size: clamp(1.2rem, 4vw, 1.7rem); font-weight: 500; }
header p { margin: 0.15rem 0 0; font-variant-numeric: tabular-nums; }

.panel { background: rgb(16 20 30 / 78%); backdrop-filter: blur(10px); border-radius: 14px; }

aside { position: fixed; top: 1rem; right: 1rem; width: 15.5rem; padding: 0.8rem 1rem; font-size: 0.85rem; }
aside h2 { margin: 0; font-size: 1.2rem; font-weight: 500; color: #ffd489; }
aside button { position: absolute; top: 0.5rem; right: 0.5rem; }
aside p { margin: 0.1rem 0 0.5rem; }
aside dl { display: grid; gap: 0.1rem 1.2rem; margin: 0; }
aside dl div { display: flex; justify-content: space-between; gap: 0.5rem; }
aside dt { color: rgb(255 255 255 / 70%); font-size: inherit; font-weight: inherit; }
aside dd { margin: 0; font-variant-numeric: tabular-nums; }

@media (max-width: 640px) {
  aside { inset: 0.5rem 0.5rem auto; width: auto; font-size: 0.75rem; }
  aside dl { grid-template-columns: 1fr 1fr; }
}
