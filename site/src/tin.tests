test "a tin is read as a browser saved it" {
  text = `{"buttons":[{"pattern":"rock_pool","rival":"crab"}],"latest":{"pattern":"the_kraken","rival":"cuttlefish"}}`
  expect json.try_decode<Tin>(text) == Tin {
    buttons: [Matchup { pattern: :rock_pool, rival: :crab }],
    latest: Matchup { pattern: :the_kraken, rival: :cuttlefish },
  }
}
