// A verdict's words, in a game or in the maker. A screen reader says them whenever they change.
import ./wording { Report }

pub view Announcement(report: Report) {
  <div class="report" role="status">
    <strong>{report.headline}</strong>
    <Detail>{report.detail}</Detail>
  </div>
}

pub view Detail(children: view(), ...p) {<p ...>children()</p>}
