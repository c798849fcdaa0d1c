// The states of a press on the picture. input.stet takes it from one to the next.
import shading { Vec2 }
import ./session { Order }

pub type Press =
  | idle
  | held(Hold)         // One pointer is down, and it has the tool.
  | pinch(pans: Bool)  // A second came down. If `pans`, the last one left still moves the camera.

// `held_back` has the commands of a finger that may yet turn out to be half of a pinch.
pub data Hold { pointer: Int, job: Job, held_back: List<Order>? = none }

// What a held pointer can still do.
pub type Job =
  | pan_or_touch                 // A drag pans, and a tap touches a field.
  | lead_or_toggle(start: Vec2)  // A drag begins a lead, and a tap marks or stops a spring.
  | toggle                       // Only the tap is left, after an Undo or a choice of Spring.
  | lead                         // Each move may set a stake.
  | stroke                       // The brush is down.
  | nothing

pub fn Press.job(self) -> Job {
  if self is :held(hold) { hold.job } else { :nothing }
}

// Whether this pointer isn't pressed, while another has the tool.
pub fn Press.is_stray(self, pointer: Int) -> Bool {
  self is :held(hold) and hold.pointer != pointer
}

// Whether a drag with one pointer moves the camera.
pub fn Press.pans(self) -> Bool { self is :pinch(true) or @job() is :pan_or_touch }

pub fn Press.take_held_back(edit self) -> List<Order> {
  if edit self is :held(hold) { hold.held_back.take() else [] } else { [] }
}

// For a press that has turned out to be a drag. It returns the start of the lead, if that begins
// one.
pub fn Press.begin_lead(edit self) -> Vec2? {
  :lead_or_toggle(start) = @job() else return none
  if edit self is :held(hold) { hold.job = :lead }
  start
}

// It strokes and leads no more, but it can still pan or tap.
pub fn Press.end_gesture(edit self) {
  if edit self is :held(hold) {
    hold.job = match hold.job {
      :pan_or_touch => :pan_or_touch
      :lead_or_toggle(_) | :toggle => :toggle
      :lead | :stroke | :nothing => :nothing
    }
  }
}

// It does nothing more with the tool that it began with.
pub fn Press.lose_tool(edit self) {
  if edit self is :held(hold) { hold.job = :nothing }
  if self is :pinch(_) { self = :pinch(pans: false) }
}

test "once a gesture is ended, a press can still pan or tap, until it loses its tool" {
  (job, left) = each(
    (Job.pan_or_touch, Job.pan_or_touch),
    (Job.lead_or_toggle(Vec2.zero()), Job.toggle),
    (Job.toggle, Job.toggle),
    (Job.lead, Job.nothing),
    (Job.stroke, Job.nothing),
  )
  var press = Press.held(Hold { pointer: 1, job })
  press.end_gesture()
  expect press.job() == left and press.begin_lead() is none
  press.lose_tool()
  expect press.job() == :nothing and not press.pans() and press.is_stray(2)
}
