// Returns an index that the caller has proved to be in range.
//
// Generic code indexes through this. A program that imports the package builds that code for its
// own types, and its release rejects any guard there that only claims can prove. It does prove a
// `proved require` from them, so this keeps the one guard in code that isn't generic.
pub fn in_range(index: Int?, size: Size) -> Size {
  proved require index is some(at) and 0 <= at < size

  claim result < size
  claim index == result

  if index is some(at) and 0 <= at < size { at } else { never }
}
