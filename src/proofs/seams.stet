// Definitions for the proof that no index is out of range.
part of seams

spec fn are_among(seams: [Pair], chain_count: Int) -> Bool {
  every seam in seams { seam.earlier < chain_count and seam.later < chain_count }
}
