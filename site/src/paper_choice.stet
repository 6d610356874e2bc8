// The paper that's been chosen, and how many pages go across.
import storage
import ./drawing { Drawing }
import ./grid { PagesAcross }
import ./paper { Choice, Paper, picture_only }

// It's kept apart from the doodle, so that damage to one can't lose the other.
live kept = storage.slot<Choice>("paper", picture_only, area: :unsent)

pub live choice = @kept.value
pub live layout = @choice.layout()

pub fn choose_paper(paper: Paper?) {
  claim never uses Drawing.apply
  claim never uses Drawing.restore
  claim never uses Drawing.new

  @kept.change(it => it.paper = paper)
}

pub fn choose_across(across: PagesAcross) {
  claim never uses Drawing.apply
  claim never uses Drawing.restore
  claim never uses Drawing.new

  @kept.change(it => it.across = across)
}
