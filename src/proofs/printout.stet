// Lemmas for the proofs in printout.stet.
part of printout

pub proof fn splits_back(pieces: [[u8]], separator: u8) {
  require pieces.size > 0, every piece in pieces { not piece.has(separator) }
  claim pieces.join([separator]).parts(separator) == pieces
}
