// The album of the best-paying views.
import ../money { money }
import ../rules/album { Album, Peep, album_pages }
import ./plate { Thumbnail }

pub view Gallery(album: Album, on.open: Peep) {
  <div class="gallery">
    <ol>
      for peep in album.peeps {
        <li>
          <Thumbnail
            peep={peep}
            label="Open peep {peep.number}, which paid {money(peep.paid())}"
            on.open={on.open(peep)}
          >
            <b>{money(peep.paid())}</b>
            <small>"Peep no. {peep.number.with_commas()}"</small>
          </Thumbnail>
        </li>
      }
      for _ in album.peeps.size..album_pages { <li class="blank" aria-hidden="true"></li> }
    </ol>
    <p class="hint">
      if album.peeps.is_empty() {
        "Your {album_pages} best-paying views will be kept here. Give the tube a turn."
      } else {
        "Your best-paying views. Open one to see its ticket, or to save a print."
      }
    </p>
  </div>
}
