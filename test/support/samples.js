// Runs in the page, and finds the marks and texts whose pixels high_contrast.py looks at.
// A sample is an element, its ::before or ::after, or a run of its text.
var samples = []

const hiding = new CSSStyleSheet()
hiding.replaceSync(`
  [data-hide=""], [data-hide="::before"]::before, [data-hide="::after"]::after { opacity: 0 !important }
  *, ::before, ::after { transition: none !important; scroll-behavior: auto !important }
`)
document.adoptedStyleSheets.push(hiding)

function rectOf({ element, text }) {
  if (!text) return element.getBoundingClientRect()
  const range = new Range()
  range.selectNode(text)
  return range.getClientRects()[0] ?? new DOMRect()
}

// Keeps the largest that's clear of the timeline's faded edge, and gives its number.
function keepBest(candidates) {
  const area = sample => {
    const rect = rectOf(sample), track = sample.element.closest('.track')?.getBoundingClientRect()
    const isFaded = track && rect.right < track.left + 40
    return isFaded || !sample.element.checkVisibility() ? 0 : Math.round(rect.width * rect.height)
  }
  const best = candidates.filter(it => area(it) > 1).sort((a, b) => area(a) - area(b)).at(-1)
  return best ? samples.push(best) - 1 : null
}

function findMark(selector) {
  const [, plain, pseudo] = selector.match(/^(.*?)(::\w+|)$/)
  return keepBest([...document.querySelectorAll(plain)].map(element => ({ element, pseudo })))
}

function findText(selector) {
  return keepBest(textsIn(document.querySelector(selector)))
}

function textsIn(root) {
  return [root, ...root.querySelectorAll('*')].flatMap(element =>
    [...element.childNodes]
      .filter(node => node.nodeType == Node.TEXT_NODE && /\w/.test(node.data))
      .map(text => ({ element, text })))
}

// Scrolls to a sample, and gives its place on the page. A mark's has room for an outline, and a
// text's leaves out any border that touches it.
function boxOf(number) {
  const sample = samples[number], margin = sample.text ? -1 : 4
  const { top, bottom } = rectOf(sample)
  if (top < 10 || bottom > innerHeight - 10) sample.element.scrollIntoView({ block: 'center' })
  const { x, y, width, height } = rectOf(sample)
  return {
    x: Math.max(x + scrollX - margin, 0),
    y: y + scrollY - margin,
    width: Math.min(width, 200) + 2 * margin,
    height: height + 2 * margin,
  }
}

function setHidden(number, isHidden) {
  const { element, pseudo } = samples[number]
  if (isHidden) element.dataset.hide = pseudo
  else delete element.dataset.hide
}
