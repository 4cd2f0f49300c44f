// What the publisher tells its operator.
import io
import ./hours { Hour, time_name }

// `news` is ordinary progress, and a `problem` is something that a person should look at. A `tally`
// counts what one pass did, so it's new even if the last pass had the same.
pub type Notice = news(Text) | tally(Text) | problem(Text)

pub fn Notice.message(self) -> Str {
  match self {
    :news(message) | :tally(message) | :problem(message) => message
  }
}

pub fn Notice.print(self) {
  match self {
    :news(message) | :tally(message) => Console.print(message)
    :problem(message) => io.print_error("forecast: {message}")
  }
}

// Prints the notices, and returns the exit code that they call for.
pub fn report(all: [Notice]) -> u8 {
  for notice in all { notice.print() }
  if all.any(notice => notice is :problem(_)) { 1 } else { 0 }
}

// Describes a view, with a line for each unbroken stretch of its hours that one run gives.
pub fn describe_view(number: Int, in_order: [Hour]) -> Text {
  var text = "view {number}"
  for index, hour in in_order {
    is_first = index == 0 or in_order[index - 1].next() != hour
    is_last = index == in_order.size - 1 or hour.next() != in_order[index + 1]
    if is_first { text += "\n  {time_name(hour.valid)}" }
    if is_last {
      text += " to {time_name(hour.valid)} from run {time_name(hour.run)}"
    }
  }

  text
}
