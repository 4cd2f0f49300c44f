// What the publisher tells its operator.
import io
import ./hours { Hour, time_name }

// `news` is ordinary progress, and a `problem` is something that a person should look at.
pub type Notice = news(Text) | problem(Text)

pub fn Notice.message(self) -> Str {
  match self {
    :news(message) | :problem(message) => message
  }
}

pub fn Notice.print(self) {
  match self {
    :news(message) => Console.print(message)
    :problem(message) => io.print_error("forecast: {message}")
  }
}

// Prints the notices, and returns the exit code that they call for.
pub fn report(all: [Notice]) -> u8 {
  for notice in all { notice.print() }
  if all.any(notice => notice is :problem(_)) { 1 } else { 0 }
}

// Describes a view, with a line for each stretch of its hours that one run gives.
pub fn describe_view(number: Int, in_order: [Hour]) -> Text {
  var text = "view {number}"
  for stretch in in_order.chunks_by(hour => hour.run) {
    (first, last) = (stretch[0], stretch[stretch.size - 1])
    times = "{time_name(first.valid)} to {time_name(last.valid)}"
    text += "\n  {times} from run {time_name(first.run)}"
  }

  text
}
