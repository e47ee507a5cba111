import ./picture/stage { Stage }
import ./rules/calendar { Month }
import ./rules/year

view Page() {
  live month = Month.january

  <div class="app light">
    <header class="masthead"><h1>"Thrown Into Next Week"</h1></header>
    <main>
      <hgroup class="billing">
        <h2>{@month.title}</h2>
        <p>{year.introduction(@month)}</p>
      </hgroup>
      <Stage puzzle={year.puzzle_for(@month)}/>
    </main>
  </div>
}
