import server/scenarios { stored_rows }
import ./cast { signed_in }
import ./main { play }
import ./people

test "an address has the hash that earlier releases saved" {
  expect AddressHash.of("Max@Example.com").hex
    == "47bf1f6efacfabfac01394c14593a32cc1b510a25353cd4df3f97b59a1c2c1dc"
}

// If this were false one way, a block could be slipped, and the other way, someone couldn't join.
test "two spellings have one hash just when the accounts take them for one address" with scenarios {
  spellings: [Str] = [
    "s", "S", "\u{17f}", "ss", "ß", "ẞ", "k", "\u{212a}", "`", "\u{1fef}", "i", "I", "İ", "ı",
    "i\u{307}", "é", "É", "e\u{301}", "σ", "ς", "Σ", "ǰ", "J\u{30c}", "\u{1f80}", "\u{1f00}ι",
  ]

  play(() => {
    admin = signed_in("admin")
    var hashes = Set<Text>()
    for spelling in spellings {
      email: Text = "{spelling}@example.com"
      admin.send(Server.people.invite("Someone", email))
      hashes.add(AddressHash.of(email).hex)
      expect (spelling, admin.send(Server.people.list()).size - 1) == (spelling, hashes.size)
    }

    expect stored_rows("addresses").size == hashes.size + 1
  })
}
