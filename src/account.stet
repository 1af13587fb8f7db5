// The season in six lines of text.
import ./season { Season }

pub fn write(year: Season) -> Text uses nothing {
  var lines = ""
  for scene, stage in year.stages {
    worms = "sold {stage.sold.worms}, fed {stage.fed}, starved {stage.starved()}"
    leaves = "picked {stage.picked()}, left {stage.left()}, cost {year.cost(scene)}"
    lines.add("stage {scene + 1}: {worms}, {leaves}\n")
  }

  coats = match year.ending() {
    :cocoons => "kept"
    :pawned_coats => "pawned"
  }

  lines + "cocoons {year.cocoons()}, owed {year.debt()}: coats {coats}\n"
}
