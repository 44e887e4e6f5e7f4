// Shows that it doesn't matter in which order a chain's neighbors are composed.
part of chain

proof fn regroups(third: Content, second: Content, first: Content) {
  claim third.after(second).after(first) == third.after(second.after(first))
}

proof fn splits(chain: [Patch], at: Int) {
  require 0 < at < chain.size
  claim content_of(chain) == content_of(chain[at..]).after(content_of(chain[..at]))
  decreases chain.size

  if at < chain.size - 1 {
    rest = chain[..chain.size - 1]
    splits(rest, at)
    regroups(chain[chain.size - 1].delta.content(), content_of(rest[at..]), content_of(rest[..at]))
  }
}

pub proof fn content_gives_bytes(chain: [Patch], source: [u8]) {
  require chain.size > 0
  claim content_of(chain).bytes(source) == applied(chain, source)
  decreases chain.size

  if chain.size > 1 {
    rest = chain[..chain.size - 1]
    content_gives_bytes(rest, source)
  }
}
