// The fixes on offer for a ticket, or else `advice` on what to do without one.
import ./marks { Piece }
import ./revisions { Revision, revisions_of, title_of }
import ./typed_fixes { typed_fixes_for }
import ./workshop

pub view FixList(text: Str, pieces: [Piece], position: Int, advice: Str, on.accept: Text) {
  live offered = typed_fixes_for(text, workshop.phrasebook, workshop.tolerances, workshop.stock)

  <div class="fixes">
    for at, fix in @offered key at {
      <div class="fix">
        <div>
          <small>{title_of(fix)}</small>
          for row, revision in revisions_of(fix, text, pieces) key row {
            <RevisedLine revision={revision}/>
          }
        </div>
        <button
          class="small"
          aria-label="Accept fix {at + 1} for ticket {position}"
          on.click={on.accept(fix.text)}
        >
          "Accept"
        </button>
      </div>
    }
    if @offered.is_empty() { <small>{advice}</small> }
  </div>
}

view RevisedLine(revision: Revision) {
  <p>
    if revision.is_new_line { <i>"new line:"</i> }
    "{revision.lead} "
    if not revision.removed.is_empty() { <del>{revision.removed}</del> " " }
    if not revision.added.is_empty() { <ins>{revision.added}</ins> " " }
    {revision.rest}
  </p>
}
