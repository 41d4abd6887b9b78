// The helpers that a script's code can use while it runs in the page. Every tab runs this before the
// page's own script.
export function addHelpers() {
  window.all = (selector) => [...document.querySelectorAll(selector)]
  window.sleep = (ms) => new Promise((resolve) => setTimeout(resolve, ms))

  // Returns what `find` gives once it gives something, and throws after twenty seconds.
  window.until = async (what, find) => {
    const deadline = performance.now() + 20_000
    while (!find()) {
      if (performance.now() > deadline) throw new Error(`${what} never came`)
      await sleep(5)
    }
    return find()
  }

  // Waits until the page is drawn, and Look back has worked its game out.
  window.settle = async () => {
    await sleep(5)
    await until("a settled page", () => all(".pad")[0] && !all(".stepper h2")[0]?.textContent.startsWith("Working"))
  }

  // A lily is named by its id, such as "beat-5", and any other control by its label.
  window.nameOf = (control) => control.id.match(/beat-.*/)?.[0] ?? control.ariaLabel ?? control.textContent.trim()
  window.named = (name) => all("button, input").find((control) => nameOf(control) === name)

  window.press = async (name) => {
    await until(`the control "${name}"`, () => named(name)?.disabled === false)
    named(name).click()
  }

  // The contrast of two colors is the ratio of these, as WCAG has it. Each level is from 0 to 255.
  const linear = (level) => ((level / 255 + 0.055) / 1.055) ** 2.4
  window.lightness = ([r, g, b]) => 0.2126 * linear(r) + 0.7152 * linear(g) + 0.0722 * linear(b) + 0.05
}
