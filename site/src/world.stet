// Everything that changes as time passes. Nothing here is on the GPU, so it outlasts losing that.
import ./picture/camera { Camera }

pub type World { pub camera: Camera = Camera(), time: F64 = 0.0 }

pub fn World.new() -> World { World {} }

// In seconds.
pub fn World.now(self) -> F32 { F32(@time) }

pub fn World.step(edit self, seconds: F64) { @time += seconds }
