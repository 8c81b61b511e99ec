# Web Address Anatomy

A page that takes a link apart without opening it, and says which host a click would contact first.

Paste a link, or a message with one in it, anywhere on the page, or pick an example. Its scheme, user name, host, port, path, query and fragment are colored and labeled. Click a parameter, or an encoded piece of the path or fragment, to peel off one layer of percent encoding, Base64 or Proofpoint's wrapping. If that uncovers another address, it's laid out below and can be peeled in its turn. Numbered notes explain names planted before an at sign, international and look-alike hosts, disguised IP addresses, dot segments, repeated parameters and invisible characters. The summary at the top has the first host, which breaks only at its dots unless one label is too wide, and a tree of the nested ones, with the titles of their warnings. "Copy a report" writes up what you've uncovered, for a ticket.

It's written in Stet, whose pages are experimental, and has been tried only in Chromium. There's no server. The tests need Node 22.15 or later, and Chromium.

    stet run --watch                 # serves the page
    stet prove --thorough            # proves the claims
    stet test --thorough --scripts   # runs the tests
    stet release                     # writes the site to site/dist

## A link in a sentence

If what's pasted isn't a web address as it stands, the page looks for a link in it.

- The link begins at the first `http://` or `https://`, in any case, that comes straight after white space, `<`, `(`, `"` or `“`. White space is Unicode's, so it includes line breaks and no-break spaces.
- It ends before the next white space, `<`, `>`, `"` or `”`, or with the text. Any run of `.,;:!?)` at its end is left out.
- It's laid out and peeled as if it had been pasted by itself, and the text round it is shown as ignored. The summary and the report say that it was picked out.
- If another link begins in the same way after its end, even the same link again, no host is named. All of the text is shown as ignored, and the page asks for one link at a time.
- A link isn't picked out if a quote or an angle bracket cuts its host section off from an at sign in the same word. A click on `https://bank.example"@evil.example` contacts evil.example, so in a sentence it still gets "This isn't a web address". So does `<a href="https://a.example">ann@b.example</a>`.

Text that gets any other verdict isn't searched, and nor is a peeled layer.

## The kinds of layer

Each takes one click, at any depth. The plate and the report name the kinds that came off, in order.

- **Percent encoding.** Each `%` with two hex digits becomes that byte.
- **Base64,** in a parameter's value, a path segment or a piece of the fragment, once its percent encoding is off. All of it has to be Base64, with `+/` or `-_` and with or without padding, after any leading `a1`, which Bing adds. It has to decode to UTF-8 text that begins with `http://` or `https://`, in any case, or would after more percent or Base64 layers. Padding doesn't make such a piece a parameter's name.
- **Proofpoint v2,** in a parameter `u` that holds no `%`, where the path is `/v2/url`. Each `_` becomes `/`, and each `-` with two hex digits becomes that byte.
- **Proofpoint v3,** where the path begins `/v3/__`. The path from `/__` is one piece, which opens all the text up to `__;`, even if that's in the query. Each `*` stands for the next of the bytes that are in Base64 between `__;` and `!`, and `**` with a letter, a digit, `-` or `_` for a run of 2 to 65. If `__;` is missing or repeated, or the bytes can't be read or aren't used up exactly, the plate says that the wrapper is cut short or damaged, and names no host. Damaged or not, the link's own query pieces keep their color, but can't be peeled, get no tag and aren't counted as wrapped up.

Proofpoint's two are read only in an address whose host is urldefense.com, urldefense.us or urldefense.proofpoint.com.

## The rules that it keeps

The proofs are about the values that the page is given to draw, for calls that return. That those calls don't panic, that each button calls the right one, and that the page draws their answers, is only tested.

**The colored pieces join back into exactly what was pasted.** This is proved for any text, counting what's ignored round a link that's picked out, and for each nested address and the layer that it was read from. It's also proved that the pieces of each color join into that part of the address, so an address's host always gets its piece. Where the user name gives way to the password, and where a path or a fragment is cut into pieces, is only tested. So is that selecting the pieces gives the link.

**A paste replaces the whole link and closes what was peeled,** in the field or outside it, wherever the caret is and whatever is selected. A paste of white space alone changes nothing. It's proved that the paste handler passes on exactly the pasted text, unless that's blank. That the browser doesn't also put it into the field is only tested.

**A link that's picked out gets the same host, parts and layers as when it's pasted by itself.** It's proved that it's laid out from its own text alone, that it's the first link in the text and the only one, and that it begins and ends just where the rules above say. It's also proved that a second link is reported exactly when there is one, and then no host is named, and that a lone link is picked out unless an at sign follows it in the same word, before any `/`, `\`, `?` or `#`. That such an at sign does no harm once the link has a path, a query or a fragment is only tested. So is that the link isn't searched again when it's pasted by itself.

**Text that names a first host as it stands still names that host.** It's proved that text with any verdict but "This isn't a web address", or with no link in it, is read whole. That a peeled layer is read whole is proved too.

**Text before the at sign in the host section is never presented as the host.** It's proved that the host and port hold no at sign, that the host section ends at the first `/`, `?` or `#` (or `\` in a web address), and that an address's margins, scheme and slashes can't swallow an at sign. The text round a link that's picked out may hold one, but it's proved that the link's host section doesn't run on to it without white space between. If the text begins with `https://` or `http://`, whatever is planted before the at sign is proved to come before the host. Recognizing other schemes and spellings, whether a link that isn't a web address has a host section, and which characters outside ASCII a margin takes, are only tested.

For a nested address, these are proved of one piece and its own layers:
- If a piece's value is `https://` or `http://`, a name and an at sign, then the host comes after that at sign or isn't named, however many layers are off. In a Proofpoint wrapper, that value is the wrapped text, with Proofpoint's escapes respelled as percent escapes. This leaves out a name that begins with a space or a control character, and a layer that isn't UTF-8.
- No host is named if peeling has put a `/`, `\`, `?` or `#` into the user name of an earlier layer. This leaves out a layer whose scheme and slashes were still encoded, as in `https%3A%2F%2Fa.example%2F@ann`, which is only tested.
- A piece is marked if the text after it comes to an at sign before any `/`, `?` or `#`. If it has no name and its address ends in the host section, no host is named. Encoded at signs, including starred ones and those past a slash in Base64, what's done for a named parameter, and handing the mark to an address inside that one, are only tested.

That peeling an outer address makes no host of a user name further in is only tested.

**The page names the host that a click contacts first.** It's proved that an http or https address leads to a machine exactly when its host can be read and its port is valid, that the machine is read from the host alone, that the port is the one written or else 80 or 443, and that the verdict gives both. A nested address's sentence is proved to quote its own machine. Reading a host's spelling as a name or an IP address is only tested, and so are the host that an app is given, and whether a `file:` link, or a bare word or number, names a machine.

**Text that isn't an address has no user name, host or port,** unless a link is picked out of it. What stands in their place is one piece, labeled "text", and gets no note about a user name. It's proved that no piece of such text is colored as a user name, password, host or port. Which texts get that verdict, and that their parameters can still be peeled, are only tested. An address that's merely broken keeps its labels.

**No nested host is named from text that dot segments remove.** In `/https://bank.example/../evil.example`, the `..` removes the segment that holds bank.example. So that address isn't opened, no host is named for it or for any inside it, and its plate says why. This holds however the address and the dots are spelled, and in the paths of nested addresses too. The pieces stay as written, and only the note gives the path that results. Dot segments that leave the host's segment in place change nothing.

It's proved that a segment counts as removed exactly when it's a dot segment or the later ones climb out of it, and that no address is opened if a byte of its host is marked as removed. Recognizing dot segments, and carrying the marks from the segments to the pieces, their layers and the addresses inside them, are only tested.

**Repeated parameters keep their order.** It's proved that the query is cut at every `&` into pieces in the order written, that every position of a name is listed, in rising order, and that the plates are in the order of their pieces. Reading the names, and the wording of the note, are only tested.

**Each click takes off one layer, of one kind.** It's proved that:
- The page peels through one function, which adds one to that piece's count of layers or else nothing, and changes no other count. It does add one if the piece is in a path, a fragment or any query but a v3 link's, isn't yet an address or a damaged wrapper, and its value is still percent encoded or has been found to be a layer of another kind.
- There's one plate for each peeled piece, whose layers begin with that piece, without its tabs and line breaks, or with its wrapped text. As many follow as its count says, and each is one decoding of the one before: percent, or Base64 of text that has no `%`, or first of all its wrapper's. A nested address is read from the last layer, and the list that the tree and the report are made from has the plates' addresses and no others.
- A Proofpoint layer decodes its own escapes in one pass, and nothing else, not even a percent escape.
- Putting a layer back takes one from the count, and closing clears it. Both close the pieces inside that one, and leave all others alone. A peeled piece is never left inside one that's covered up.

Which tokens hide a link in Base64, the size of each run of stars, and the names of the kinds on the plate and in the report, are only tested. Which layers count as addresses is only tested too, except that a valid http or https one is proved to count if no earlier layer has an at sign, its piece isn't marked for a later one, its host isn't marked as removed, and it isn't in a damaged wrapper. The claims would let every piece have either mark, so it's tests that show that honest links open.

**A layer is read as Proofpoint's only if the address that holds it has one of its three hosts.** This is proved for the pasted address and each nested one, of the machine that's read from its host. It's also proved that a v3 wrapper is opened only if its text has `__;` just once and its stars use up its bytes exactly, that a damaged one gives no address, and that once a v3 wrapper is found, damaged or not, no piece of that address's query can be peeled. Finding a wrapper's piece, text and bytes in the address, and so that any wrapper opens at all, is only tested. So is that those query pieces get no tag and aren't counted.

**No peeling changes the first host.** It's proved that peeling, putting back and closing leave the pasted address as it was.

**A link is never sent, loaded, saved or made clickable.** package.stet denies the page's code the network, navigation, links and storage, and the compiler checks that.

The notes, the report and the summary's layout are only tested. test/against_chromium.mjs enters 6,000 awkward links in the built page, and compares the host and port that it shows with those from Chromium's own parser, and does the same for some hundreds in sentences. test/peel_against_chromium.mjs does so for the hosts of over a thousand nested links, a click at a time, and checks that what Chromium takes for a user name is never shown as a host, and that a host in a path is named just when Chromium keeps it there. test/wrappers_against_chromium.mjs compares hosts and dot segments for some hundreds of links in Base64 and in Proofpoint's wrappers.

## What to know

- The page can't see redirects. A nested address is only somewhere that the outer host might send you.
- Peeling stops at an address, and goes on in that address's own pieces. If decoding would turn a visible user name into a host, as in `#https://bank.example%2F@a.example`, the page says so and names neither. If that user name is further in, the address round it isn't opened either, and nor is an encoded one with a visible at sign more than eight addresses in.
- The same goes if an `&` cuts an address off before an at sign, as in `?https://bank.example&x@a.example`. The exception is a named parameter with the at sign in another one's value, since nearly every site cuts at the `&`. So `?next=https://a.example&email=ann@b.example` names a.example, and `?u=https://bank.example&x=@evil.example` names bank.example. The plate and the report add a remark, and the tree doesn't.
- An at sign that an encoder has left alone in a nested path doesn't hide the host. `?u=https%3A%2F%2Fbank.example%2F@evil.example` names bank.example, which is right once it's decoded.
- A nested address is read with a layer off, so an encoded slash in its path then counts as a slash. A host is left unnamed if the dot segments remove it either from that address as it's shown, or from what the outer path leaves of it.
- In a link to an app, a backslash after a dot segment ends it, as in Chromium. The URL Standard says otherwise.
- Tabs and line breaks stay in the colored pieces, but are dropped before a piece is peeled, as a browser drops them.
- If a parameter's name is encoded, each listed layer shows the name, the `=` and the value. Other parameters list only the value, and Copy always takes only the value.
- A parameter's name isn't searched for an address, so none is spotted in `?//b.example/?q=1` or `?https%3A%2F%2Fb.example=`.
- Only those four kinds are peeled. So an address isn't spotted in JSON, even if that's in Base64, or in any other wrapper, such as one that's compressed or encrypted. Percent decoding leaves a `+` as it is. Bytes that aren't UTF-8 are shown as �. The "Address inside" tag looks eight layers ahead, or any number once it comes to Base64, and you can peel deeper.
- A click that opens an address that wasn't encoded names no kind. A v2 `u` with none of Proofpoint's escapes is an ordinary parameter.
- A `/` in Base64 still ends a path segment, so only the start of such a link is shown. If reading on through the later segments would bring its host section to an at sign, or leave it open after eight of them, no host is named. Nor is one if dot segments remove any of a Base64 layer.
- Proofpoint's hosts count under any scheme or port and however they're spelled, even with a final dot, but their subdomains don't. Its paths count only as they're written, so `/x/../v2/url` doesn't.
- In v3, a missing `!` counts as damage, and so does another v3 link inside with its `__;` unescaped. A `__;` in the fragment is ignored. Two stars before any character that marks no run are two single stars. If dot segments remove the bytes, each segment with a star counts as removed.
- Text with no scheme is read as an address bar would read it. Spaces, brackets or quotes round a link are shown as ignored.
- A link that's wrapped over lines has to be pasted by itself. In a sentence it ends at the first line break, which may be before its real host. The same goes for one with a space in it, so `see https://bank.example @evil.example` names bank.example.
- A leading `Link:` is still a scheme, so `Link: https://a.example` is taken for a link to an app. So is one word on the line above a link, unless it ends in something like a comma.
- A message that reads as an address keeps that reading. `Ask ann@b.example? https://a.example` names b.example, and one that begins with a link is all taken for that link.
- The notes are about the link that's picked out. An invisible character in the text round it gets its sign, but no warning.
- A link can't be pasted in two halves. Typing, or dragging text into the field, edits the link that's there. Editing the field closes what was peeled, and the browser turns its carriage returns into line feeds.
- Browsers differ on odd hosts. The page names some international ones that Chromium refuses, such as those with a misplaced joiner, or with letters of both directions in one label. It calls a host broken if it has a space, or an international label of over 63 characters, which Chromium may still parse.
- The list of look-alike letters is short. A link with no warning isn't thereby safe.

## The code

In site/src/, rules/ splits, reads and peels addresses, notes/ and words/ put the results into sentences, bench.stet has the state, and views/ draws it.

It uses Stet's look, icons, toasts and tree view. It leaves out data_table, since parameters are shown in place and mustn't be sorted; code_view, whose tokens can't be labeled or clicked; and tooltips, since every label is always in view.
