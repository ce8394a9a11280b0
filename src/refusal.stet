// Why a valid write is refused, and what the log says of it.
import ./suite { Name }

pub type Refusal =
  | reverses(doorway: Size, name: Name)
  | stops(doorway: Size, name: Name)
  | off_scale
  | only_with_drill_off(Refusal)

pub Refusal is Shown {
  fn text(self) -> LogLine {
    match self {
      :reverses(doorway, name) =>
        "air would flow backward at the protected doorway {doorway}, {name}"
      :stops(doorway, name) => "air would stand still at the protected doorway {doorway}, {name}"
      :off_scale => "a pressure or a flow would be too large for its register"
      :only_with_drill_off(reason) => "only with the drill off, {reason}"
    }
  }
}
