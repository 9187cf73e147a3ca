// Runs before the page does. Every script finds a control, and waits for a frame, by these steps.
//
// A target is the whole label of a button, a link or a field, or else is `{ css: selector }`.
{
  localStorage.clear()

  function lookUp(target) {
    if (target.css) return document.querySelector(target.css)
    return [...document.querySelectorAll("button, a, label, input")].find(it =>
      [it.ariaLabel, it.textContent.trim(), it.firstChild?.nodeValue].includes(target),
    )
  }

  window.steps = {
    nextFrame: () => new Promise(done => requestAnimationFrame(() => setTimeout(done))),

    // Waits until one of the targets is showing.
    async find(...targets) {
      for (let frame = 0; frame < 600; frame++) {
        const found = targets.map(lookUp).find(it => it)
        if (found) return found
        await steps.nextFrame()
      }
      throw new Error(`Nothing matches ${JSON.stringify(targets)}.`)
    },

    // Clicks whichever of these is showing, with no mouse, and returns what it said.
    async click(...targets) {
      const found = await steps.find(...targets)
      const words = found.textContent.trim()
      found.click()
      await steps.nextFrame()
      return words
    },

    async type(target, text) {
      const found = await steps.find(target)
      const field = found.control ?? found
      field.value = text
      for (const event of ["input", "change"]) field.dispatchEvent(new Event(event, { bubbles: true }))
      await steps.nextFrame()
    },
  }
}
