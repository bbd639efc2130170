// Ways of writing numbers and names that several panels share.
import ./rules/truss { Truss }

// Such as "+3", "0" or "−2".
pub fn signed(number: Int) -> Text {
  if number > 0 { "+{number}" } else { plain(number) }
}

// With a true minus sign, which is easier to see than a hyphen.
pub fn plain(number: Int) -> Text {
  if number < 0 { "−{-number}" } else { "{number}" }
}

expect [3, 0, -2].map(signed) == ["+3", "0", "−2"]

// Lists up to `most` of the names, and counts the rest.
pub fn shortened(names: [Text], most: Int) -> Text {
  if names.size <= most {
    names.join(", ")
  } else {
    "{names[..most].join(", ")} and {names.size - most} more"
  }
}

expect shortened(["AB", "CD"], 2) == "AB, CD"
expect shortened(["AB", "CD", "EF"], 2) == "AB, CD and 1 more"

// Such as "BC and DE".
pub fn strut_names(truss: Truss, struts: [Int]) -> Text {
  struts.map(strut => truss.struts[strut].name).sorted().join(" and ")
}
