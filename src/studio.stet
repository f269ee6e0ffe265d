// The studio file, which has what stays the same from one firing to the next. Each line starts
// with a word that says what it describes.
import ./fields { Line, Mistake }
import ./free_hours { FreeHours }
import ./history { History, Record }
import ./kiln { Controller, Kiln }

pub type Studio {
  pub readonly kiln: Kiln,
  pub readonly controller: Controller,
  pub readonly history: History,
  pub readonly free_hours: FreeHours,
}
  // No record says anything of a temperature that the kiln can't reach.
  claim every degree: Int {
    if degree >= @kiln.max_temp {
      @history.slowest(degree, true) is none and @history.slowest(degree, false) is none
    }
  }

type Topic = kiln | controller | managed | free
data Entry { topic: Topic, settings: Line }

pub fn Studio.parse(file: Str) -> Studio {
  entries = fields.content_lines(file).map(line => parse_entry(line))
  kiln = Kiln.parse(only_line(entries, :kiln))
  controller = Controller.parse(only_line(entries, :controller), kiln.scale)
  var records = List<Record>()
  for line in lines_about(entries, :managed) {
    invariant every record in records { max(record.from, record.to) <= kiln.max_temp }

    records.push(Record.parse(line, kiln))
  }

  free_hours = FreeHours.parse(lines_about(entries, :free))
  Studio { kiln, controller, history: History.of(records), free_hours }
}

const blank = ascii_set(" \t")

fn parse_entry(line: Line) -> Entry {
  end = line.text.find_in(blank) else line.text.size
  topic = Topic.from_name(line.text[..end]) else {
    topics = Topic.all.map(each => each.name).join(", ")
    fail Mistake { line: line.number, message: "a line should start with one of: {topics}" }
  }

  Entry { topic, settings: Line { number: line.number, text: line.text[end..] } }
}

fn lines_about(entries: [Entry], topic: Topic) -> List<Line> {
  entries.filter(entry => entry.topic == topic).map(entry => entry.settings)
}

fn only_line(entries: [Entry], topic: Topic) -> Line {
  match lines_about(entries, topic) {
    [] => fail Mistake { line: none, message: "there's no {topic.name} line" }
    [line] => line
    [_, second, ..] => fail Mistake {
      line: second.number,
      message: "there's already a {topic.name} line",
    }
  }
}
