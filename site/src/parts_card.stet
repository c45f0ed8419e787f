// All the parts of a shift that has been cut or split.
import ../../src/shown { ShownPart, ShownShift }
import ./shift_status { StageBadge }
import ./shift_words { hours_in, part_of }

pub view PartsCard(shift: ShownShift, parts: List<ShownPart>) {
  heading = part_of(shift) else return

  <section class="card stack parts">
    <h2>{heading}</h2>
    <ol class="list">
      for part in parts {
        is_this = part.id == shift.id
        <li>
          <div>
            <a href="/shifts/{part.id}" aria-current={if is_this { "page" }}>
              {hours_in(shift, [part.span])}
            </a>
            if is_this { <small>"This part"</small> }
          </div>
          <StageBadge stage={part.stage} gaps={part.gaps}/>
        </li>
      }
    </ol>
  </section>
}
