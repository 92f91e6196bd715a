// The good news from an answer, if there's any.
import ./rules/pieces { all_pieces }
import ./rules/progress { Review }
import ./script { DrawnPiece }
import ./wording/tips { title_of }

pub view Milestones(review: Review) {
  for piece in review.newly_familiar() key piece {
    <p class="milestone">
      <DrawnPiece piece={piece}/>
      <span>
        <b>"The {title_of(piece)} is now familiar."</b>
        if review.after.familiar_count() == all_pieces.size {
          " That's all {all_pieces.size} pieces. Turn on “Device font” to read them as a real form prints them."
        } else {
          " It will turn up in other names from now on."
        }
      </span>
    </p>
  }
}
