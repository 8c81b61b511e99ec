# Web Address Anatomy

A page that takes a link apart without opening it, and says which host a click would contact first.

Paste a link anywhere on the page, or pick an example. Its scheme, user name, host, port, path, query and fragment are colored and labeled. Click a parameter, or an encoded piece of the path or fragment, to peel off one layer of percent encoding. If that uncovers another address, it's laid out below and can be peeled in its turn. Numbered notes explain names planted before an at sign, international and look-alike hosts, disguised IP addresses, dot segments, repeated parameters and invisible characters. "Copy a report" writes up what you've uncovered, for a ticket.

It's written in Stet, whose pages are experimental, and has been tried only in Chromium. There's no server. The tests need Node 22.15 or later, and Chromium.

    stet run --watch                 # serves the page
    stet prove --thorough            # proves the claims
    stet test --thorough --scripts   # runs the tests
    stet release                     # writes the site to site/dist

## The rules that it keeps

The proofs are about the functions in site/src/rules/, for calls that return. That those don't panic, and that the page draws their answers, is only tested.

**The colored pieces join back into exactly what was pasted.** This is proved for any text, and for each nested address and the text that it was read from.

**Text before the at sign in the host section is never presented as the host.** It's proved that the host and port hold no at sign, that a host's section ends only at a `/`, `\`, `?`, `#` or the end of the link, that a piece colored as the host has the host's text, and that the machine which a click contacts is read from that text alone. Finding the link's ends and the start of its host section, and turning the host into a name or an IP address, are only tested.

**Repeated parameters keep their order.** It's proved that the query is cut at every `&` into pieces in the order written, and that every position of a name is listed, in rising order. Reading the names, and the wording of the note, are only tested.

**Each click decodes only one layer.** It's proved that a peel adds one to that piece's count of layers or else nothing, that it changes no other piece's count, and that each layer is the one before it decoded once. Which pieces can be peeled, and which layers count as addresses, is only tested.

**A link is never sent, loaded, saved or made clickable.** package.stet denies the page's code the network, navigation, links and storage, and the compiler checks that.

The notes and the report are only tested. test/against_chromium.mjs enters 4,000 awkward links in the built page, and compares the host and port that it shows with those from Chromium's own parser.

## What to know

- The page can't see redirects. A nested address is only somewhere that the outer host might send you.
- Peeling stops at an address, and goes on in that address's own pieces. If decoding would turn a visible user name into a host, as in `#https://bank.example%2F@a.example`, the page says so and names neither.
- Only percent encoding is peeled, so an address in Base64 isn't spotted, and a `+` stays a `+`. Bytes that aren't UTF-8 are shown as �. The "Address inside" tag looks eight layers ahead, though you can peel deeper.
- Text with no scheme is read as an address bar would read it. Spaces, brackets or quotes round a link are shown as ignored.
- Pasting a whole link replaces the last one, and pasting a scrap into the field inserts it. Editing the field closes what was peeled, and the browser turns its carriage returns into line feeds.
- Browsers differ on odd hosts. The page names a few international ones that Chromium refuses, such as those with a misplaced joiner. It calls a host broken if it has a space, or an international label of over 63 characters, which Chromium may still parse.
- The list of look-alike letters is short. A link with no warning isn't thereby safe.

## The code

In site/src/, rules/ splits, reads and peels addresses, notes/ and words/ put the results into sentences, bench.stet has the state, and views/ draws it.

It uses Stet's look, icons, toasts and tree view. It leaves out data_table, since parameters are shown in place and mustn't be sorted; code_view, whose tokens can't be labeled or clicked; and tooltips, since every label is always in view.
