// What a player does and sees, for the scripts' JavaScript. chromium.py defines all of this in each
// page that it opens, along with ROOMS. A room is given by its place among those, from 0.
const all = (selector, within = document) => [...within.querySelectorAll(selector)]

async function appears(selector) {
  for (const deadline = Date.now() + 60_000; Date.now() < deadline; ) {
    if (all(selector).length > 0) return all(selector)[0]
    await new Promise(resolve => setTimeout(resolve))
  }
  throw new Error(`${selector} never appeared`)
}

const labelOf = button => button.ariaLabel ?? button.textContent
const findButton = label => all("button").find(button => labelOf(button) == label)

function press(label) {
  const button = findButton(label)
  if (!button) throw new Error(`there's no button called ${label}`)
  button.click()
}

// Presses a button, and gives the dialog that it opens.
async function openDialog(label) {
  press(label)
  return appears("dialog[open]:has(button)")
}

async function closeDialog(label) {
  press(label)
  await appears("main:not(:has(dialog[open]))")
}

async function watch(room) {
  press(`Watch the ${ROOMS[room]}`)
  await appears("[data-light=watched]")
}

async function turnPage() {
  press("Turn the page")
  await appears(".watch")
}

// Has the word whose dialog is open.
async function show(guest, trace) {
  for (const choice of [`[name=guest][value=${guest}]`, `[name=trace][value="${trace}"]`]) {
    (await appears(choice)).click()
  }
  await appears("dialog .primary:enabled")
  press("Show the trace")
  await appears(".reply")
}

// Looks are given as the keys 1 to 6. A word is a page, counting from 1, a guest and a trace.
async function play(keys, words = []) {
  for (const [turn, key] of [...keys].entries()) {
    if (turn > 0) await turnPage()
    await watch(key - 1)
    for (const [_, guest, trace] of words.filter(([page]) => page == turn + 1)) {
      await openDialog("Have a word")
      await show(guest, trace)
    }
  }
}

// The last look has to have been made.
async function reveal() {
  await openDialog("Let midnight strike")
  press("Reveal everything")
  await appears(".reprint")
}

async function reread(turn) {
  all("[role=tab]")[turn].click()
  await appears(`[aria-selected=true]:nth-child(${turn + 1} of [role=tab])`)
}

// Follows the latest trace that's dated, which is at the top of the notebook, and gives its panel.
async function followLatestTrace() {
  all(".follow")[0].click()
  return appears(".marked")
}

const backToPresent = () => press(all("button").map(labelOf).find(it => /^Back to \d/.test(it)))

function fillStorage() {
  Storage.prototype.setItem = () => { throw new DOMException("It's full", "QuotaExceededError") }
}

// Replaces a panel's names with copies of one tag, in the places that gather_crowds gave.
function drawCrowd(frame, tag, places) {
  for (const old of all(".name-tag", frame)) old.remove()
  for (const [className, style] of places) {
    frame.append(Object.assign(tag.cloneNode(true), { className, style }))
  }
}

function nameCrowd(frame, names) {
  for (const [slot, tag] of all(".name-tag", frame).entries()) tag.firstChild.data = names[slot]
}

// The box around the first words of a label, without its padding or its badge.
function letters(label) {
  const range = document.createRange()
  range.selectNode(label.firstChild)
  return range.getBoundingClientRect()
}

const overlap = (one, other) =>
  one.left < other.right && other.left < one.right && one.top < other.bottom && other.top < one.bottom
