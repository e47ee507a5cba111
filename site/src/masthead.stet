// The page's name, and a link to each month.
import icons { Icon }
import ./dip { DipMenu }
import ./help { Help }
import ./links { Destination }
import ./rules/calendar { Month }
import ./saved
import ./sound

pub view Masthead(here: Destination) {
  var shows_help = false

  <header class="masthead">
    <h1>"Thrown Into Next Week"</h1>
    <nav aria-label="Months">
      for month in Month.all {
        <MonthLink month={month} is_current={here is :puzzle(open) and open.id == month.name}/>
      }
    </nav>
    <div class="tools">
      <DipMenu class="plain"/>
      <a class="plain" href={links.to_maker()} aria-current={if here is :maker { "page" }}>
        <Icon name={icons.calendar_plus}/>
        <span class="words">"Make a month"</span>
      </a>
      <button class="plain" on.click={@shows_help = true}>
        <Icon name={icons.circle_question_mark}/>
        <span class="words">"How to play"</span>
      </button>
      <button
        class="plain"
        aria-label="Mute"
        aria-pressed={sound.is_muted}
        data-tip={if sound.is_muted { "Turn the sound on" } else { "Turn the sound off" }}
        on.click={sound.toggle()}
      >
        <Icon name={if sound.is_muted { icons.volume_x } else { icons.volume_2 }}/>
      </button>
    </div>
  </header>
  if @shows_help { <Help on.close={@shows_help = false}/> }
}

view MonthLink(month: Month, is_current: Bool) {
  live medal = saved.medal_of(month)

  <a
    href={links.to_month(month)}
    aria-label="{month.title}, {@medal.meaning}"
    aria-current={if is_current { "page" }}
    data-medal={@medal.name}
  >
    {month.title.first_bytes(3)}
    match @medal {
      :star => <span class="medal"><Icon name={icons.star}/></span>
      :tick => <span class="medal"><Icon name={icons.check}/></span>
      :unearned => {}
    }
  </a>
}
