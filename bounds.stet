// Returns an index that the caller has proved to be in range.
//
// Generic code indexes through this. A program that imports the package builds that code for its
// own types, and its release rejects any guard there that only claims can prove. So this keeps the
// one guard in code that isn't generic.
//
// Like every function here that has a `proved require`, it mustn't be `pub`. A user's release would
// then prove it of each caller again, for their own types, and for some of those that fails.
internal fn in_range(index: Int?, size: Size) -> Size {
  proved require index is some(at) and 0 <= at < size

  claim result < size
  claim index == result

  if index is some(at) and 0 <= at < size { at } else { never }
}
