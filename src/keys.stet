// Draws the two keys at the top of the picture, which say who is who, and who changes when. Each
// takes its first baseline, and returns its entries and its height.
import markup
import ./labels
import ./layout { margin, width }
import ./lettering { text_width }
import ./plan { Person, Plan }
import ./quantity { clock_text, speeds_text }

const font_size = 11
const row_height = 20
const room = width - 2 * margin
const most_columns = 3

// A row's text starts this far in, after its swatch, whose middle is this far above the baseline.
const indent = 15
const swatch_rise = 4

// The crew's colors, tags and starting speeds. Long names leave room for fewer columns.
pub fn of_crew(crew: [Person], names: Map<Person, Text>, top: Int) -> (List<Html>, Int) {
  texts = crew.map(person => {
    (labels.in_key(person, names[person]), " {speeds_text(person.starting_speeds())}")
  })

  widest = texts.map(((who, speeds)) => text_width(who + speeds, font_size)).max()
    else panic("a crew has someone in it")
  columns = (room / (indent + widest)).clamp(1, most_columns)

  var entries = List<Html>()
  for i, (who, speeds) in texts {
    x = margin + i % columns * room / columns
    y = top + i / columns * row_height
    swatch: Html = """
      <circle cx="{x + 5}" cy="{y - swatch_rise}" r="5" fill="{layout.color(crew, crew[i])}"/>
      """
    entries.push(entry(x, y, swatch, who, speeds))
  }

  (entries, texts.size.ceil_div(columns) * row_height)
}

// What the numbers beside each chart stand for. A long name sends its speeds to a second row.
pub fn of_changes(plan: Plan, names: Map<Person, Text>, top: Int) -> (List<Html>, Int) {
  var entries = List<Html>(), y = top
  for i, change in plan.course.changes {
    who = labels.in_key(change.person, names[change.person])
    lead = "Change {i + 1} at {clock_text(change.time)}: {who}"
    speeds = "changes to {speeds_text(change.speeds)}"
    swatch: Html = """
      <path d="M{margin} {y - swatch_rise}h10" stroke="{layout.color(plan.crew, change.person)}" stroke-width="3"/>
      """
    if indent + text_width("{lead} {speeds}", font_size) <= room {
      entries.push(entry(margin, y, swatch, lead, " {speeds}"))
    } else {
      entries.push(entry(margin, y, swatch, lead, ""))
      y += row_height
      entries.push("{row(margin, y, "{speeds}")}\n")
    }

    y += row_height
  }

  (entries, y - top)
}

// A swatch, and then a row whose `lead` is in bold.
fn entry(x: Int, y: Int, swatch: Html, lead: Str, rest: Str) -> Html {
  content: Html = "<tspan font-weight=\"700\" fill=\"#1e293b\">{lead}</tspan>{rest}"
  "{swatch}\n{row(x, y, content)}"
}

fn row(x: Int, y: Int, content: Html) -> Html {
  "<text x=\"{x + indent}\" y=\"{y}\" font-size=\"{font_size}\" fill=\"#475569\">{content}</text>"
}
