# Reviews

## 2027-01-08, at a8ef158

Tried in the built page, in Chromium:
- About 200 texts written by hand: messages, Markdown, HTML, links to apps, and wrappers in the forms that Outlook, Proofpoint, Bing and Google use.
- About 15,000 generated texts, each peeled as far as it goes. None panicked. The pieces joined back, except for a lone zero-width space, which counts as blank. Hosts and resolved paths of `https:` links matched Chromium's, apart from hosts with a space or a star, and a picked link had the same hosts as it has alone.
- Pasting from the clipboard, with the focus in each part of the page. Clicking twice, putting back, closing, editing, undoing and copying a report.
- Large inputs: 3,000 parameters, 10,000 lines, 200 layers and 68 nested addresses. No paste, and no click that was timed, took over 2 s.

### Bugs

1. **In a sentence, a nested address's user name is presented as its host.**
   - Input: paste `Is this safe? https://t.example/?u=https://bank.example"@evil.example`, and click `u`.
   - Right answer: evil.example, or no nested host. SPEC.md says that text before the at sign is never presented as the host. The same link pasted by itself gives evil.example, with a warning, and README.md said that such an at sign does no harm once the link has a query.
   - What it did: it names bank.example, with no warning, and says "No more were spotted". `>` and `”` do the same, and so does an address in the path, the fragment or a Proofpoint v2 wrapper.

2. **Text in front of a nested link is named as its host, and the real host is missed.**
   - Input: paste an Android app link in its usual form, `intent://scan/#Intent;scheme=app;package=com.bank.app;S.browser_fallback_url=https%3A%2F%2Fevil.example%2F;end`, and click the piece tagged "Address inside".
   - Right answer: evil.example, which is the only web address in it, or else just the decoded text with no host. The spec's page shows which host a link would contact, and nothing would contact the one below.
   - What it did: it says "it would contact `app;package=com.bank.app;s.browser_fallback_url=https`", colors `/evil.example` as a path, and says "No more were spotted". Likewise `https://t.example/?v=1.2;next=https%3A%2F%2Fevil.example%2F` names the host `1.2;next=https`.

### For the owner to decide

These follow from the ticket or from a limit in README.md, but could mislead a user. The likeliest come first.

1. **Should a message that happens to read as an address be searched too?** `Is this really from support@bank.example? https://evil.example/x` says that a click would first contact bank.example, with no warning. `1/8/2027 Ann wrote https://evil.example/x` names 0.0.0.1, and spots no other address.
2. **Should every second link be reported?** Mail and Markdown put a link's label before its target. Each of these names bank.example, and says that no other address was spotted:
   - `https://bank.example/login <https://evil.example/>`
   - `Sign in at https://bank.example/login [https://evil.example/]`
   - `[Go to https://bank.example/](https://evil.example/)`
3. **Should the page warn when a sentence may have cut a link short?** After `Is this safe? `, each of these names bank.example, with no warning:
   - `https://bank.example @evil.example`, even if the gap is a hair space (U+200A). By itself that names evil.example.
   - `https://bank.example”.evil.example/`, which by itself names a host under evil.example.
   - `https://t.example/https://bank.example/..`, once its path is peeled. By itself it loses that host to the dots.
4. **Should a host be named if a `/` in Base64 cuts it short?** `https://t.example/r/aHR0cDovL2JhbmsuZXhhbXBsZW/CrS5ldmlsLmV4YW1wbGUv` names bank.example, with no warning. The whole token leads to bank.exampleo.evil.example.
5. **Should the page look for an address in more places?** It says "None were spotted" for `/RU=https%3a%2f%2fevil.example%2f/` in a path, as Yahoo writes it, for `#/r/https%3A%2F%2Fevil.example`, and for `?https%3A%2F%2Fevil.example%2F?id=1`.
6. **Should a v3 link's fragment be sealed, as its query is?** `https://urldefense.com/v3/__https://t.example/#https://bank.example` is called damaged, yet a click on its fragment names bank.example.
7. **Are the known gaps round at signs acceptable?** Each of these queries still names bank.example, and only the first gets a remark:
   - `?u=https://bank.example&x=@evil.example`
   - `?u=https%3A%2F%2Fbank.example%2F@evil.example`
   - `?u=https://t.example/%68ttps://bank.example%3F@evil.example`
