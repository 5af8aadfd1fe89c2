// A party's best chance, as the seats that are still filled after each of the matcher's questions.
import ../rules/diagnosis { Prospect }
import ../session
import ../words

pub view Funnel(best: Prospect) {
  <div class="funnel">
    <h3>"Their best chance needs {best.needed()} players"</h3>
    <Seats
      label="Could play {words.mode_name(best.mode, session.design)}"
      count={best.in_queue}
      needed={best.needed()}
    />
    <Seats label="…can reach {best.server.label}" count={best.on_server} needed={best.needed()}/>
    <Seats label="…close in skill" count={best.in_range} needed={best.needed()}/>
  </div>
}

view Seats(label: Str, count: Int, needed: Int) {
  <p class="seats" class.lacking={count < needed}>
    <span>{label}</span>
    <span class="pips" aria-hidden="true">
      for seat in 0..needed { <i class.taken={seat < count}></i> }
    </span>
    <span class="count">"{count}"</span>
  </p>
}
