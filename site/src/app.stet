// Picks the puzzle that the address names, and lays out the page around it.
import router
import widgets/toasts
import widgets/tooltips
import ./challenge { Challenge }
import ./dead_end { DeadEnd }
import ./desk/controls { Controls }
import ./desk/diary { Diary }
import ./desk/throws { Throws }
import ./desk/typing
import ./desk/verdict { Verdict }
import ./game
import ./links { Destination }
import ./maker/maker { Maker }
import ./maker/preview { Preview }
import ./masthead { Masthead }
import ./picture/scenery { season_of }
import ./picture/stage { Stage }
import ./rules/calendar { Month }
import ./saved
import ./speaker { BrowserSpeaker, Speaker }

with Speaker = BrowserSpeaker {}

view Home() at "/" {
  // This is chosen once, or winning the month would snatch it away.
  var first_unwon = saved.unwon_month(:january) else Month.january
  live destination = links.destination(router.url, @first_unwon)

  match @destination {
    :puzzle(current) => <Show key={current.id} current={current}/>
    :maker => <Make/>
    :dead_end(mistake) => <DeadEnd mistake={mistake}/>
  }
}

view Show(current: Challenge) {
  live attempt = game.game(current)

  <Frame
    heading={current.title}
    introduction={current.introduction}
    month={current.puzzle.month}
    here={:puzzle(current)}
    on.keydown={typing.press_key_elsewhere(@attempt, event)}
  >
    <Stage game={@attempt}/>
    <div class="desk">
      <div class="dock">
        <Throws game={@attempt}/>
        <div class="playback"><Controls game={@attempt}/><Verdict game={@attempt}/></div>
      </div>
      <Diary game={@attempt}/>
    </div>
  </Frame>
}

view Make() {
  <Frame
    heading="Make a month"
    introduction="Can your own diary be juggled?"
    month={saved.in_maker.month}
    here={:maker}
  >
    <Preview puzzle={saved.in_maker}/>
    <Maker puzzle={saved.in_maker} on.change={saved.put_in_maker(value)}/>
  </Frame>
}

view Frame(
  heading: Str,
  introduction: Str,
  month: Month,
  here: Destination,
  children: view(),
  ...div,
) {
  <title>"{heading} · Thrown Into Next Week"</title>
  <div class="app light" data-season={season_of(month).name} ...>
    <Masthead here={here}/>
    <main>
      <hgroup class="billing">
        <h2>{heading}</h2>
        <p>{introduction}</p>
      </hgroup>
      children()
    </main>
    <tooltips.Tooltips/>
    <toasts.ToastList/>
  </div>
}

view NotFound() at else { <DeadEnd mistake={:no_such_page}/> }
