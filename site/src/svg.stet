// Geometry, written the way that SVG's attributes want it.
import ./geometry { Pose, Vector }

pub fn point(at: Vector) -> Text { "{at.x.round_to(1)},{at.y.round_to(1)}" }

pub fn points(all: [Vector]) -> Text { all.map(point).join(" ") }

pub fn translation(to: Vector) -> Text { "translate({point(to)})" }

pub fn placement(pose: Pose) -> Text {
  "{translation(pose.position)} rotate({pose.angle.to_degrees().round_to(1)})"
}
