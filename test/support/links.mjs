// Makes awkward links, for the scripts in test/.
const webStarts = ["https://", "https://", "http://", "HTTP:", "https:/", "https:\\\\", " ht\ntps:/\t//"];
const appStarts = ["ftp://", "WSS:", "ssh://", "my.app://"];
const scraps = [
  ..."bank.example a.example a B - _ . . @ @ @ : / \\ ? # & = [ ] % ; ..".split(" "),
  ...":80 :0443 :65536 1 09 017 0x7f 256 3232235777 [::1] [::FFFF:1.2.3.4] [1:0:0:2:0:0:0:3]".split(" "),
  ..."%40 %2F %2e %41 %25 %C3%BC %FF xn--mnchen-3ya ü ß İ Σ ς а 例 💩 ⓐ Ａ 。 ＠ ／ ℀ ⒈".split(" "),
  ...["\n", "\t", "\u0001", "\u007f", "\u00ad", "\u0301", "\u200b", "\u202e"],
];

// The same links are tried on every run.
let seed = 1;
export const below = (limit) => (seed = (seed * 48271) % 2147483647) % limit;
export const pick = (choices) => choices[below(choices.length)];
const makeRest = () => Array.from({ length: 1 + below(6) }, () => pick(scraps)).join("");
export const makeLink = () => pick(webStarts) + makeRest();
export const makeAppLink = () => pick(appStarts) + makeRest();

// Its host is an IP address of either kind, or nearly one, in any spelling.
export function makeNumberedLink() {
  const several = (count, choices) => Array.from({ length: count }, () => pick(choices));
  const numbers = ["0", "1", "127", "255", "00", "0177", "0x", "0X7f", "0x0001", "%31", "256", "08"];
  const dotted = several(pick([1, 2, 3, 4, 4, 4, 4, 5]), numbers).join(".") + pick(["", "", "", "."]);
  const groups = (count) => several(count, ["0:", "0:", "1:", "FFFF:", "00ab:"]).join("");
  const start = pick([groups(5 + below(3)), `${groups(below(4)) || ":"}:${groups(below(4))}`]);
  return `http://${pick([dotted, `[${start}${dotted}]`, `[${start}${pick(["0", "a", "00001"])}]`])}/`;
}
