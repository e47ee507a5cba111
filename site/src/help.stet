// How to play.
import widgets/dialog
import widgets/shortcuts { KeyCaps }
import ./picture/things { ThingIcon }

pub view Help(on.close) {
  <dialog.Dialog class="help" aria-labelledby="help-title" on.close={on.close()}>
    <h2 id="help-title">"How to play"</h2>
    <p>
      "You make one catch and one throw a day. A throw of 4 comes down exactly four days later. "
      "Write a short list of throws, and it repeats all month, whatever is in your hand. "
      "You can also aim a throw by dragging from its day to a later one. "
      "Changing the list keeps your place in the month, so you see at once what the change does."
    </p>
    <ul>
      <li>
        <ThingIcon thing={:ball}/>
        <span>
          <b>"Keep the diary. "</b>"The thing on each tag has to be in your hand that day."
        </span>
      </li>
      <li>
        <ThingIcon thing={:melon}/>
        <span><b>"Never two on one day. "</b>"A double catch ends the month on the spot."</span>
      </li>
      <li>
        <ThingIcon thing={:teapot}/>
        <span><b>"Never none. "</b>"With empty hands the month goes on, but it can't be won."</span>
      </li>
    </ul>
    <p>
      "Win with the shortest list for a star. Real jugglers write their tricks this way, and call "
      "it siteswap. Only the twelve months have stars."
    </p>
    <p>
      <b>"Make a month "</b>
      "sets a puzzle from your own diary, and says whether it can be juggled. If it can, copy its "
      "address and send it to a friend. "
      <b>"Change this month "</b>
      "starts from a copy of the puzzle that you're on."
    </p>
    <dl>
      <dt><KeyCaps keys="1"/>" to "<KeyCaps keys="9"/></dt>
      <dd>"Type a new list, or type over the throw that you're on"</dd>
      <dt><KeyCaps keys="up"/>" "<KeyCaps keys="down"/></dt>
      <dd>"Raise or lower that throw, up to 14"</dd>
      <dt><KeyCaps keys="left"/>" "<KeyCaps keys="right"/></dt>
      <dd>"Move along the list"</dd>
      <dt><KeyCaps keys="backspace"/></dt>
      <dd>"Remove a throw"</dd>
      <dt><KeyCaps keys="enter"/></dt>
      <dd>"Start the month"</dd>
    </dl>
    <div class="done">
      <button class="primary" autofocus on.click={on.close()}>"Let's juggle"</button>
    </div>
  </dialog.Dialog>
}
