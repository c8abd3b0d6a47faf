// Generated text rarely means anything, so a test draws picks, and each of them chooses a piece.

pub type Picks<max_count> = List<u8> where it.size <= max_count

pub fn picked<Piece: Copy>(pieces: [Piece], picks: [u8]) -> List<Piece> {
  picks.map(pick => pieces[Int(pick) % pieces.size])
}

// The picked pieces as one text.
pub fn spelled(pieces: [Text], picks: [u8]) -> Text { picked(pieces, picks).join("") }
