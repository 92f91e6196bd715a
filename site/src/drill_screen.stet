import ./breakdown { Breakdown }
import ./form_card { FormCard }
import ./new_pieces { NewPieces }
import ./session
import ./side_key { SideKey }

pub view DrillScreen() {
  <div class="drill">
    <div class="work">
      if session.is_progress_unreadable {
        <p class="alert warning" role="status">
          "Your saved progress couldn't be read, so you're starting afresh."
        </p>
      }
      <FormCard/>
      match session.stage {
        :asking => <NewPieces/>
        :marked(review) => <Breakdown review={review} is_answered={true}/>
        :revealed(review) => <Breakdown review={review} is_answered={false}/>
      }
    </div>
    <SideKey/>
  </div>
}
