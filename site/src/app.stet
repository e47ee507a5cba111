// Picks the puzzle that the address names, and lays out the page around it.
import widgets/tooltips
import ./challenge { Challenge }
import ./desk/controls { Controls }
import ./desk/diary { Diary }
import ./desk/throws { Throws }
import ./desk/typing
import ./desk/verdict { Verdict }
import ./game
import ./masthead { Masthead }
import ./picture/scenery { season_of }
import ./picture/stage { Stage }
import ./rules/calendar { Month }
import ./rules/lucky_dip { Difficulty, Ticket }
import ./saved
import ./speaker { BrowserSpeaker, Speaker }

with Speaker = BrowserSpeaker {}

view Home(month: Month? = none, dip: Difficulty? = none, ticket: Ticket? = none) at "/" {
  // This is chosen once, or winning the month would snatch it away.
  var first_unwon = saved.unwon_month(:january) else Month.january
  live current = if dip is some(difficulty) and ticket is some(number) {
    challenge.of_ticket(difficulty, number)
  } else {
    challenge.of_month(month else @first_unwon)
  }

  <Show key={@current.id} current={@current}/>
}

view Show(current: Challenge) {
  live attempt = game.game(current)

  <title>"{current.title} · Thrown Into Next Week"</title>
  <div
    class="app light"
    data-season={season_of(current.puzzle.month).name}
    on.keydown={typing.press_key_elsewhere(@attempt, event)}
  >
    <Masthead current={current}/>
    <main>
      <hgroup class="billing">
        <h2>{current.title}</h2>
        <p>{current.introduction}</p>
      </hgroup>
      <Stage game={@attempt}/>
      <div class="desk">
        <div class="dock">
          <Throws game={@attempt}/>
          <div class="playback"><Controls game={@attempt}/><Verdict game={@attempt}/></div>
        </div>
        <Diary game={@attempt}/>
      </div>
    </main>
    <tooltips.Tooltips/>
  </div>
}

view NotFound() at else {
  <title>"Thrown Into Next Week"</title>
  <main class="flow narrow light">
    <h1>"That one never came down."</h1>
    <p>"There's no month at this address. " <a href="/">"Back to the calendar"</a></p>
  </main>
}
