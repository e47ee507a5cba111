// Picks the puzzle that the address names, and lays out the page around it.
import router
import widgets/toasts
import widgets/tooltips
import ./challenge { Challenge }
import ./desk/controls { Controls }
import ./desk/diary { Diary }
import ./desk/throws { Throws }
import ./desk/typing
import ./desk/verdict { Verdict }
import ./game
import ./maker/maker { Maker }
import ./maker/preview { Preview }
import ./maker/reasons
import ./masthead { Masthead }
import ./picture/scenery { season_of }
import ./picture/stage { Stage }
import ./rules/address
import ./rules/calendar { Month }
import ./rules/lucky_dip { Difficulty, Ticket, ticket_count }
import ./saved
import ./speaker { BrowserSpeaker, Speaker }

with Speaker = BrowserSpeaker {}

type Destination = puzzle(Challenge) | maker | dead_end(reason: Text)

// A parameter that can't be read is none, just as one that's left out is.
fn is_in_address(parameter: Str) -> Bool { router.query(parameter) is not none }

live query = router.url.cut('#').0.cut('?').1 else ""

fn made_month(query: Str) -> Destination {
  :puzzle(challenge.of_address(query) catch refusal { return :dead_end(reasons.refused(refusal)) })
}

view Home(month: Month? = none, dip: Difficulty? = none, ticket: Ticket? = none) at "/" {
  // This is chosen once, or winning the month would snatch it away.
  var first_unwon = saved.unwon_month(:january) else Month.january
  live destination: Destination = if address.is_for_made_month(@query) {
    made_month(@query)
  } else if is_in_address("maker") {
    :maker
  } else if dip is some(difficulty) and ticket is some(number) {
    :puzzle(challenge.of_ticket(difficulty, number))
  } else if is_in_address("dip") or is_in_address("ticket") {
    :dead_end(
      "There's no such ticket in the lucky dip. A ticket is gentle, tricky or fiendish, and has a"
        + " number from 0 to {ticket_count - 1}."
    )
  } else if month is none and is_in_address("month") {
    :dead_end(reasons.unreadable)
  } else {
    :puzzle(challenge.of_month(month else @first_unwon))
  }

  match @destination {
    :puzzle(current) => <Show key={current.id} current={current}/>
    :maker => <Make/>
    :dead_end(reason) => <DeadEnd reason={reason}/>
  }
}

view Show(current: Challenge) {
  live attempt = game.game(current)

  <Frame
    heading={current.title}
    introduction={current.introduction}
    month={current.puzzle.month}
    current={current.id}
    on.keydown={typing.press_key_elsewhere(@attempt, event)}
  >
    <Stage game={@attempt}/>
    <div class="desk">
      <div class="dock">
        <Throws game={@attempt}/>
        <div class="playback"><Controls game={@attempt}/><Verdict game={@attempt}/></div>
      </div>
      <Diary game={@attempt}/>
    </div>
  </Frame>
}

view Make() {
  <Frame
    heading="Make a month"
    introduction="Can your own diary be juggled?"
    month={saved.in_maker.month}
    current={none}
  >
    <Preview puzzle={saved.in_maker}/>
    <Maker puzzle={saved.in_maker} on.change={saved.put_in_maker(value)}/>
  </Frame>
}

view Frame(
  heading: Str,
  introduction: Str,
  month: Month,
  current: Text?,
  children: view(),
  ...div,
) {
  <title>"{heading} · Thrown Into Next Week"</title>
  <div class="app light" data-season={season_of(month).name} ...>
    <Masthead current={current}/>
    <main>
      <hgroup class="billing">
        <h2>{heading}</h2>
        <p>{introduction}</p>
      </hgroup>
      children()
    </main>
    <tooltips.Tooltips/>
    <toasts.ToastList/>
  </div>
}

view NotFound() at else { <DeadEnd reason="There's no month at this address."/> }

view DeadEnd(reason: Str) {
  <title>"Thrown Into Next Week"</title>
  <div class="dead-end light">
    <main class="flow narrow">
      <h1>"That one never came down."</h1>
      <p class="reason">{reason}</p>
      <p><a class="button primary" href="/">"Back to the calendar"</a></p>
    </main>
  </div>
}
