// The patterns that the crowd still remembers.
import ../rules/pattern { Memory, memory_span }
import ./swatches { PatternBadge }

pub view SeenLately(memory: Memory) {
  <section class="lately">
    <h2>"Seen lately"</h2>
    <ol>
      for i, pattern in memory.patterns.reversed() key i {
        <li class.repeated={pattern == memory.patterns.last() and memory.times_seen(pattern) > 1}>
          <PatternBadge pattern={pattern}/>
        </li>
      }
      for _ in memory.patterns.size..memory_span { <li aria-hidden="true"></li> }
    </ol>
  </section>
}
