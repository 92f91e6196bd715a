import ./rules/pieces { all_pieces }
import ./script { DrawnPiece }

view Page() {
  <main class="flow">
    <h1>"Reading Names in Devanagari"</h1>
    <div>
      for index, piece in all_pieces key index { <DrawnPiece piece={piece}/> }
    </div>
  </main>
}
