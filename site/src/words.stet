// Ways of writing numbers and names that several panels share.
import ./rules/coins { Coins }
import ./rules/gauges { Gauge }
import ./rules/mark { Mark }
import ./rules/round { Note }
import ./rules/survey { Survey }
import ./rules/truss { Truss }

// Such as "+3", "0" or "−2".
pub fn signed(number: Int) -> Text {
  if number > 0 { "+{number}" } else { plain(number) }
}

// With a true minus sign, which is easier to see than a hyphen.
pub fn plain(number: Int) -> Text {
  if number < 0 { "−{-number}" } else { "{number}" }
}

expect [3, 0, -2].map(signed) == ["+3", "0", "−2"]

// Lists up to `most` of the names, and counts the rest.
pub fn shortened(names: [Text], most: Int) -> Text {
  if names.size <= most {
    names.join(", ")
  } else {
    "{names[..most].join(", ")} and {names.size - most} more"
  }
}

expect shortened(["AB", "CD"], 2) == "AB, CD"
expect shortened(["AB", "CD", "EF"], 2) == "AB, CD and 1 more"

// The same, with "and" before the last.
pub fn in_prose(names: [Text], most: Int) -> Text {
  if names.size > most or names.size < 2 { return shortened(names, most) }
  "{names[..names.size - 1].join(", ")} and {names[names.size - 1]}"
}

expect in_prose(["AB", "CD", "EF"], 3) == "AB, CD and EF" and in_prose(["AB"], 3) == "AB"

// Such as "BC and DE".
pub fn strut_names(truss: Truss, struts: [Int]) -> Text {
  struts.map(strut => truss.struts[strut].name).sorted().join(" and ")
}

// Such as "4 on C, 2 on E". `unit` follows each number.
pub fn coins_on(truss: Truss, coins: Coins, unit: Str = "") -> Text {
  var stacks = List<Text>()
  for joint, count in coins.stacks {
    if count > 0 { stacks.push("{count}{unit} on {truss.joints[joint].name}") }
  }

  stacks.join(", ")
}

// Such as "36 at C (+8)", where the last number is the extra sag.
pub fn figure_of(survey: Survey, note: Note, gauge: Gauge) -> Text {
  joint = survey.truss.joints[note.setup.gauges.joint_of(gauge)]
  extra = note.reading.minus(survey.sound.reading(note.setup))
  "{plain(note.reading.on(gauge))} at {joint.name} ({signed(extra.on(gauge))})"
}

pub table sign_of(mark: Mark) -> Str {
  :suspect => "?"
  :sound   => "✓"
}
