// A publisher makes a patch for each of forty releases of a price list, and folds them for a reader
// who is forty releases behind. The folding step sees only the patches.
import patchfold

const release_count = 40

// Each release changes a few prices, and replaces the day's offer.
fn price_list(release: Int) -> List<u8> {
  var text = "Offer {release}: buy {release + 2} of item {release * 7}, and get one free!\n"
  for item in 0..2000 {
    rises = if item % 100 == 0 { (release + item / 100) / 5 } else { 0 }
    text.add("item {item} costs {100 + item * 37 % 900 + 11 * rises} cents\n")
  }

  text.into_bytes()
}

fn main() {
  // The publisher keeps one patch for each release.
  stored = List.filled_by(release_count, release => {
    patchfold.encode(patchfold.diff(price_list(release), price_list(release + 1)))
  })

  Console.print("{stored.size} patches take {stored.sum(bytes => Int(bytes.size))} bytes")

  // The server folds those that a reader is missing.
  var chain = stored.map(bytes => patchfold.decode(bytes))
  download = patchfold.encode(patchfold.fold(chain))
  Console.print("folded into one, they take {download.size} bytes")

  // The reader applies it. The limit keeps a forged patch from filling its memory.
  latest = patchfold.decode(download).apply(price_list(0), max_size: 100 << 20)
  if latest == price_list(release_count) {
    Console.print(
      "applied to release 0, it gives all {latest.size} bytes of release {release_count}"
    )
  }

  chain.remove(17)
  _ = patchfold.fold(chain) catch e { Console.print("with one patch missing: {e}") }
}
