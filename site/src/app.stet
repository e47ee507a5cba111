import widgets/tooltips
import ./desk/controls { Controls }
import ./desk/diary { Diary }
import ./desk/throws { Throws }
import ./desk/verdict { Verdict }
import ./game { game }
import ./picture/stage { Stage }
import ./rules/calendar { Month }
import ./rules/year

view Page() {
  live month = Month.january
  live current = game(year.puzzle_for(@month))

  <div class="app light">
    <header class="masthead"><h1>"Thrown Into Next Week"</h1></header>
    <main>
      <hgroup class="billing">
        <h2>{@month.title}</h2>
        <p>{year.introduction(@month)}</p>
      </hgroup>
      <Stage game={@current}/>
      <div class="desk">
        <Throws game={@current}/>
        <div><Controls game={@current}/><Verdict game={@current}/></div>
        <Diary game={@current}/>
      </div>
    </main>
    <tooltips.Tooltips/>
  </div>
}
