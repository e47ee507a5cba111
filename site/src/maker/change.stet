// The way from any puzzle into the maker.
import icons { Icon }
import router
import ../links
import ../rules/puzzle { Puzzle }
import ../saved

pub view ChangeButton(puzzle: Puzzle, ...button) {
  fn change() {
    saved.put_in_maker(puzzle)
    router.push(links.to_maker())
  }

  <button on.click={change()} ...><Icon name={icons.pencil}/>"Change this month"</button>
}
