// A list in the maker: a line for each entry, with its faults, and the buttons that add and remove.
import icons { Icon }
import ../desk/button { Button }
import ../rules/limits { Fault }
import ./reasons

// What an entry's fields need to know. The first of them takes `id`, so that it gets the focus when
// the entry is added.
pub data Line { place: Int, id: HtmlName, faults: List<Fault>, faults_id: HtmlName }

// `new_entry` is the one to add next, and is none if the list is full.
pub view EntryList<T: Copy + Owned>(
  noun: Literal,
  entries: List<T>,
  new_entry: T?,
  faults_of: fn(T) -> List<Fault>,
  count_faults: [Fault],
  add_label: Str,
  fields: view(T, Line),
  on.change: List<T>,
) {
  fn add() {
    entry = new_entry else return
    Window.focus("{noun}-{entries.size}")
    on.change(entries + [entry])
  }

  fn remove(place: Int) {
    on.change(entries[..place] + entries[place + 1..])
    Window.focus("add-{noun}")
  }

  <ul>
    for place, entry in entries key place {
      line = Line {
        place,
        id: "{noun}-{place}",
        faults: faults_of(entry),
        faults_id: "{noun}-fault-{place}",
      }
      <li class.marked={not line.faults.is_empty()}>
        fields(entry, line)
        <button
          class="ghost icon remove"
          aria-label="Take out {noun} {place + 1}"
          on.click={remove(place)}
        >
          <Icon name={icons.x}/>
        </button>
        <Faults id={line.faults_id} faults={line.faults}/>
      </li>
    }
  </ul>
  <Faults faults={count_faults}/>
  <Button id="add-{noun}" class="add" is_spent={new_entry is none} on.press={add()}>
    <Icon name={icons.plus}/>
    {add_label}
  </Button>
}

pub fn with_entry<T: Copy>(entries: List<T>, place: Int, entry: T) -> List<T> {
  var changed = entries
  changed[place] = entry
  changed
}

view Faults(faults: [Fault], ...p) {
  if not faults.is_empty() { <p class="fault" ...>{reasons.at_fault(faults)}</p> }
}
