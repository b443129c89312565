// Says where an item is among the lists that are being merged.

// Both numbers count from 0.
pub data Source { list: Size, position: Size }

pub fn item_at<T>(lists: [List<T>], source: Source) -> read T {
  lists[source.list][source.position]
}
