stet 56 sha384:658c0ceddce032c2ec93ad0d6c2df790ca35b82e3f3ce2910de0543e517042ed50e513aa28f6096ac7d51be6bb79e9c1

// The sites that the page may load from or send to. It checks each address against this as it runs (stet doc NEEDS, Pages).
limits site
  may connect to self

  // A strip has to come out the same for everyone, so the rules and the drawings can't roll a die,
  // look at the clock or read what's saved.
  only site/src/album, site/src/app, site/src/board, site/src/collection, site/src/desk, site/src/dialogs, site/src/double_press, site/src/hand, site/src/hunt, site/src/painter, site/src/picture, site/src/reader, site/src/scrapbook, site/src/sharing, site/src/shelf, site/src/sidebar may use ports

  // Only the views and their controls see the whole trail, so a panel's drawing can't look ahead
  // along it.
  only site/src/app, site/src/board, site/src/dialogs, site/src/hand, site/src/hunt, site/src/reader, site/src/scrapbook, site/src/sidebar may use site/src/desk.stet
  only site/src/reader, site/src/scrapbook, site/src/shelf, site/src/sidebar may use site/src/dialogs.stet

  // The painter needs the browser, but has no business with chance, the clock or the shelf.
  nobody may use Random, Clock.now
  only site/src/album, site/src/desk may use Storage
  only site/src/collection, site/src/desk, site/src/reader, site/src/shelf may use site/src/album.stet
  only site/src/board, site/src/desk, site/src/dialogs, site/src/hunt, site/src/reader, site/src/scrapbook, site/src/sidebar may use site/src/collection.stet

  // A strip gets on the shelf by being drawn, and not by being opened from a link.
  only site/src/desk may use site/src/album.keep

ui site/
