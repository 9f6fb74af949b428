// What shows during a drag.
import locale
import ../rules/spans { Span }
import ../state/gesture
import ../wording

// The outline of where the session would land.
pub view Landing(span: Span) {
  <div
    class="landing"
    class.refused={gesture.refusal is not none}
    data-color={gesture.assignment?.color}
  >
    {wording.range(span)}
  </div>
}

// A label that follows the pointer, and says what a drop would do.
pub view DragLabel() {
  assignment = gesture.assignment else return

  <div class="track" style.top="{gesture.pointer.y}px">
    <div style.width="{max(gesture.pointer.x, 0.0)}px"></div>
    <div
      class="drag-label"
      class.costly={gesture.squeezed is not none}
      class.refused={gesture.refusal is not none}
      data-color={assignment.color}
    >
      <b>"{assignment.title} "</b>{outcome()}
    </div>
  </div>
}

fn outcome() -> Text {
  if gesture.refusal is some(refusal) { return wording.reason(refusal) }
  if gesture.held is some(:session(_, _)) and gesture.target is :list { return "Back to the list" }
  placement = gesture.placement else return "Drop it in a gap"
  length = wording.length(placement.span.minutes())
  squeezed = gesture.squeezed else return length
  missing = squeezed.missing.with_noun("minute", "minutes")
  "{length}, which leaves {locale.list(squeezed.titles)} {missing} short"
}
