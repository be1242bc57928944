// Runs in the page, and finds the marks and texts whose pixels high_contrast.py looks at.
// A sample is an element, its ::before or ::after, or a run of its text.
var samples = []

const hiding = new CSSStyleSheet()
hiding.replaceSync(`
  [data-hide=""], [data-hide="::before"]::before, [data-hide="::after"]::after { opacity: 0 !important }
  *, ::before, ::after { transition: none !important; scroll-behavior: auto !important }
`)
document.adoptedStyleSheets.push(hiding)

function rectOf({ element, text }) {
  if (!text) return element.getBoundingClientRect()
  const range = new Range()
  range.selectNode(text)
  return range.getClientRects()[0] ?? new DOMRect()
}

// Keeps the largest that's clear of the timeline's faded edge, and gives its number.
function keepBest(candidates) {
  const area = sample => {
    const rect = rectOf(sample), track = sample.element.closest('.track')?.getBoundingClientRect()
    const isFaded = track && rect.right < track.left + 40
    return isFaded || !sample.element.checkVisibility() ? 0 : Math.round(rect.width * rect.height)
  }
  const best = candidates.filter(it => area(it) > 1).sort((a, b) => area(a) - area(b)).at(-1)
  return best ? samples.push({ ...best, alike: candidates }) - 1 : null
}

function findMark(selector) {
  const [, plain, pseudo] = selector.match(/^(.*?)(::\w+|)$/)
  return keepBest([...document.querySelectorAll(plain)].map(element => ({ element, pseudo })))
}

function findText(selector) {
  return keepBest(textsIn(document.querySelector(selector)))
}

function textsIn(root) {
  return [root, ...root.querySelectorAll('*')].flatMap(element =>
    [...element.childNodes]
      .filter(node => node.nodeType == Node.TEXT_NODE && /\w/.test(node.data))
      .map(text => ({ element, text })))
}

function isPainted(element, pseudo) {
  const style = getComputedStyle(element, pseudo)
  if (pseudo && style.content != '""') return false
  if (element instanceof SVGGeometryElement) return !element.closest('clipPath')
  return style.backgroundColor != 'rgba(0, 0, 0, 0)' || style.backgroundImage != 'none'
    || style.boxShadow != 'none' || style.borderWidth != '0px'
}

// A mark is anything that's painted and has no words. Fields and icons are left to the look.
// The shading between the Watermark and Now lines lies behind words, so it has to stay faint.
function marksIn(root) {
  return [...root.querySelectorAll(':not(input, select, svg[width], svg[width] *)')]
    .flatMap(element => ['', '::before', '::after'].map(pseudo => ({ element, pseudo })))
    .filter(({ element, pseudo }) => pseudo || !element.textContent && !element.children.length)
    .filter(({ element, pseudo }) => !(pseudo && element.matches('.waiting')))
    .filter(({ element, pseudo }) => isPainted(element, pseudo))
}

function kindOf({ element, pseudo, text }) {
  const name = it => [it.localName, ...it.classList].join('.').replace(/\.(lane|store)-\w+/, '')
    + ['[aria-pressed=true]', '[aria-current=true]', '[aria-current=page]', ':disabled']
      .filter(state => it.matches(state)).join('')
  const line = [element.parentElement.parentElement, element.parentElement, element]
  return line.map(name).join(' > ') + (text ? ' (text)' : pseudo)
}

// These give a name and a number for each kind that they haven't found before.
const kindsFound = new Set()

function newKinds(candidates) {
  return Object.entries(Object.groupBy(candidates, kindOf))
    .filter(([kind]) => !kindsFound.has(kind))
    .map(([kind, alike]) => [kind, keepBest(alike)])
    .filter(([kind, number]) => number != null && kindsFound.add(kind))
}

function findNewMarks() {
  return newKinds(marksIn(document.querySelector('dialog[open]') ?? document.body))
}

function findNewTexts() {
  const texts = textsIn(document.querySelector('dialog[open]') ?? document.body)
  return newKinds(texts.filter(it => !it.element.closest('.sr-only')))
}

async function press(label) {
  const controls = [...document.querySelectorAll('button, input, summary')]
  controls.find(it => (it.ariaLabel ?? it.textContent).includes(label)).click()
  await new Promise(requestAnimationFrame)
}

// Scrolls to a sample, and gives its place on the page. A mark's has room for an outline, and a
// text's leaves out any border that touches it.
function boxOf(number) {
  const sample = samples[number], margin = sample.text ? -1 : 4
  const { top, bottom } = rectOf(sample)
  if (top < 10 || bottom > innerHeight - 10) sample.element.scrollIntoView({ block: 'center' })
  const { x, y, width, height } = rectOf(sample)
  return {
    x: Math.max(x + scrollX - margin, 0),
    y: y + scrollY - margin,
    width: width + 2 * margin,
    height: height + 2 * margin,
  }
}

// It hides the whole kind, since copies that leave a store together lie on top of each other.
function setHidden(number, isHidden) {
  for (const { element, pseudo } of samples[number].alike) {
    if (isHidden) element.dataset.hide = pseudo
    else delete element.dataset.hide
  }
}
