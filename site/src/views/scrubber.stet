// A slider that puts a stack back together, or takes it apart again. It runs from 0 to 100.
pub view Scrubber(edit percent: Int) {
  <div class="scrubber">
    <span aria-hidden="true">"Stacked"</span>
    <input type="range" min="0" max="100" aria-label="Take the stack apart" value={edit @percent}/>
    <span aria-hidden="true">"Laid out"</span>
  </div>
}
