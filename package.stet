stet 55 sha384:26ddffcae810c9e652173bd82c143449b901fbec22662ef3d37be99e9c436ea6b13803723d2f2c6d0cbd96cded67af8a

// All that this program may access. If its code needs more, stet check says what to add.
limits src/main.stet
  may listen on ($HOST or 127.0.0.1):($PORT or 8080)
  may connect to $DATABASE_URL

  // One file says which rows a statement can reach. Plain SQL can reach any (stet doc POSTGRES).
  only src/access may use server/tables
  nobody may use db.unchecked

  // src/sightings adds a sighting. Any change to its nest or status belongs in records.save, which
  // src/main.stet has claims about.
  only src/records, src/sightings may use src/access.LockedSite.sightings

  // A place reaches a reply only as coordinates, as a search's result, as a verdict of the rules, or
  // in a suggestion.
  only src/nests may use src/place.Location.shown_to, src/place.Location.circle_for
  only src/history, src/suggest, src/secrecy may use src/place.Point.squared_distance
  only src/reports may use src/suggest.stet
