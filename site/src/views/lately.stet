// The patterns that the crowd still remembers.
import ../rules/pattern { Memory, memory_span }
import ./swatches { PatternBadge }

pub view SeenLately(memory: Memory) {
  <section class="lately">
    <h2>"Seen lately"</h2>
    <ol>
      for i, pattern in memory.patterns.reversed() key i {
        <li class.repeated={pattern == memory.patterns.last() and memory.times_seen(pattern) > 1}>
          <PatternBadge pattern={pattern}/>
          // A screen reader gets this number from the badge's label.
          <small aria-hidden="true">"{pattern.mirrors.sectors}"</small>
        </li>
      }
      for _ in memory.patterns.size..memory_span { <li class="blank" aria-hidden="true"></li> }
    </ol>
  </section>
}
