// Lists whatever is hard to read or to reach on the page as it's drawn now. It goes by where the
// words are drawn, and not by the page's classes, so it covers a new part as well.
function layoutFaults() {
  const faults = new Set()
  const styles = new Map([...document.querySelectorAll("*")].map(element => {
    const { position, overflowX } = getComputedStyle(element)
    return [element, { position, overflowX }]
  }))
  const style = element => styles.get(element)
  const lineage = element => (element ? [element, ...lineage(element.parentElement)] : [])
  const isPinned = element => ["sticky", "fixed"].includes(style(element).position)
  const scrolls = element => ["auto", "scroll"].includes(style(element).overflowX)
  const isAcross = (box, frame) => frame.left - 0.5 <= box.left && box.right <= frame.right + 0.5
  const sidesOf = element => {
    const { left, right } = element.getBoundingClientRect()
    return { left, right }
  }
  const windowFrame = { left: 0, right: innerWidth }

  // What's only for a screen reader is a pixel wide. The map is a picture, and scales as one.
  const isDrawn = element =>
    element.checkVisibility() &&
    !element.closest("svg") &&
    !lineage(element).some(it => style(it).overflowX != "visible" && it.offsetWidth <= 1)
  const root = document.querySelector(":modal") ?? document.body
  const drawn = [...root.querySelectorAll("*")].filter(isDrawn)

  scrollTo(0, 0)
  if (document.documentElement.scrollWidth > innerWidth) faults.add("the page scrolls sideways")

  const words = []
  for (const element of drawn) {
    const around = lineage(element)
    const scroller = around.find(it => scrolls(it) && it.scrollWidth > it.clientWidth)
    const inside = scroller ? around.slice(0, around.indexOf(scroller)) : around
    const frames = inside
      .filter(it => it.matches("th, td, button") || style(it).overflowX != "visible")
      .map(it => (scrolls(it) ? sidesOf(it) : it.getBoundingClientRect()))
      .concat(scroller ? [] : [windowFrame])

    if (scroller == element && !(element.querySelector("table") && /sideways/.test(element.parentElement.innerText))) {
      faults.add("something scrolls sideways without saying so")
    }

    if (element.matches("button")) {
      const box = element.getBoundingClientRect()
      if (scroller ? box.width > scroller.clientWidth : !isAcross(box, windowFrame)) {
        faults.add(`the button "${element.innerText}" doesn't fit`)
      }
    }

    for (const node of [...element.childNodes].filter(it => it instanceof Text)) {
      for (const { 0: text, index } of node.data.matchAll(/[^\s-]+/g)) {
        const range = new Range()
        range.setStart(node, index)
        range.setEnd(node, index + text.length)
        const box = range.getBoundingClientRect().toJSON(), middle = box.y + box.height / 2
        const isWhole = frames.every(it => isAcross(box, it) && !(middle < it.top || it.bottom < middle))
        if (range.getClientRects().length > 1 || !isWhole) faults.add(`"${text}" is cut`)
        words.push({ text, box, cell: element.closest("th, td"), bar: around.find(it => isPinned(it) && !it.closest("table")) })
      }
    }
  }

  // A bar may pass over the page. Words in different cells need some paper between them.
  for (const [index, a] of words.entries()) {
    for (const b of words.slice(0, index)) {
      const height = Math.min(a.box.height, b.box.height)
      const sharedHeight = Math.min(a.box.bottom, b.box.bottom) - Math.max(a.box.top, b.box.top)
      const gap = Math.max(a.box.left, b.box.left) - Math.min(a.box.right, b.box.right)
      if (a.bar == b.bar && sharedHeight > height / 3 && gap < (a.cell == b.cell ? -1 : height / 5)) {
        faults.add(`"${b.text}" runs into "${a.text}"`)
      }
    }
  }

  // Whatever doesn't move with the page is fixed, wherever the page has been scrolled to.
  const pinned = drawn.filter(isPinned)
  for (let y = 0; y < document.documentElement.scrollHeight - innerHeight - 2; y += innerHeight / 3) {
    scrollTo(0, y)
    const tops = pinned.map(it => it.getBoundingClientRect().top)
    scrollTo(0, y + 2)
    const boxes = pinned.map(it => it.getBoundingClientRect().toJSON()).filter((box, at) => Math.abs(box.top - tops[at]) < 1)
    let free = 0
    for (let row = 0.5; row < innerHeight; row++) free += !boxes.some(box => box.top <= row && row <= box.bottom)
    if (free < innerHeight / 2) faults.add("what's fixed covers over half of the window")
  }

  return [...faults]
}
