// Writes numbers for people to read.
import unicode
import ./units { Hours, billion }

pub fn whole(number: i128) -> Text { "{number}".with_commas() }

// Rounds a number of billionths to the nearest whole one.
pub fn rounded(billionths: i128) -> Text { whole((billionths + billion / 2) / billion) }

// Zero is left blank, so that the figures that matter stand out in a table.
pub fn unless_zero(number: i128) -> Text {
  if number == 0 { "" } else { whole(number) }
}

pub fn signed(number: i128) -> Text {
  if number > 0 { "+{whole(number)}" } else { whole(number) }
}

pub fn cap(hours: Hours?) -> Text {
  if hours is some(most) { whole(most) } else { "" }
}

// Rounds to two places. Siblings with no shares each have 0% of a total of 0.
pub fn percent(part: i128, total: i128) -> Text {
  hundredths = if part == 0 { 0 } else { Int((part * 10_000 + total / 2) / total) }
  "{hundredths / 100}.{(hundredths % 100).zero_pad(2)}%"
}

// Lines up rows that each have a label and then figures. The first row has the headings.
pub fn as_columns(rows: [List<Text>]) -> Text {
  alignments =
    List<unicode.Align>.filled_by(rows[0].size, at => if at == 0 { :left } else { :right })
  unicode.format_table(rows, alignments)
}

expect whole(-1234567) == "-1,234,567" and unless_zero(0) == ""
expect rounded(1_499_999_999) == "1" and rounded(1_500_000_000) == "2"
expect [signed(1000), signed(0), signed(-5)] == ["+1,000", "0", "-5"]
expect percent(2, 3) == "66.67%" and percent(1, 2000) == "0.05%" and percent(0, 0) == "0.00%"
