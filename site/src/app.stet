import calls { CallError }
import ./frame { Frame }
import ./screens/discontinue
import ./screens/home
import ./screens/links
import ./screens/machines
import ./screens/part
import ./screens/parts

view Missing(error: CallError) at else in Frame {
  <title>"Not found · Successor"</title>
  <div class="empty">
    <h1>{error.message}</h1>
    <a href="/">"Look up a number"</a>
  </div>
}
