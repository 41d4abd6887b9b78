// Sets the built page up in a known state, on a chosen screen, and clicks it with a real mouse.

// The same numbers come on every run, unless SEED is set.
let seed = Number(process.env.SEED ?? 1)

export function between(low, high) {
  seed = (seed * 48271) % 2147483647
  return low + (seed % (high - low + 1))
}

export const pick = (options) => options[between(0, options.length - 1)]

export const largeScreens = [{ widths: [1024, 1920], heights: [720, 1200] }]

// Tablets and small windows, upright phones, and sideways ones.
export const smallScreens = [
  { widths: [600, 1023], heights: [501, 1200] },
  { widths: [320, 440], heights: [550, 950] },
  { widths: [560, 960], heights: [320, 440] },
]

// Each range is its least and its greatest, which are drawn as often as all the rest. Wider
// lettering stands for other fonts, and makes the text wrap in other places.
export function drawScreen(kinds) {
  const { widths, heights } = pick(kinds)
  const [width, height] = [widths, heights].map((range) => pick([pick(range), between(...range)]))
  return { width, height, touch: pick([true, false]), lettering: pick([0, between(-3, 9) / 100]) }
}

export async function openPlayer(browser) {
  const tab = await browser.open()

  return {
    ...tab,

    // Loads the scene's save and address, and presses its controls by name.
    async show({ saved, address = "/", presses = [] }, screen) {
      const { width, height, touch = false, lettering = 0, media = {} } = screen

      // Going straight to the same address would be a reload, which puts back the old scrolling.
      await tab.go("/lantern.svg")
      const features = Object.entries({ "prefers-reduced-motion": "reduce", ...media })
      await tab.send("Emulation.setEmulatedMedia", { features: features.map(([name, value]) => ({ name, value })) })
      await tab.send("Emulation.setDeviceMetricsOverride", { width, height, deviceScaleFactor: 1, mobile: touch })
      await tab.send("Emulation.setTouchEmulationEnabled", { enabled: touch })
      await tab.run((saved) => (localStorage.game = JSON.stringify(saved)), saved)
      await tab.go(address)
      await tab.run(async ({ presses, lettering }) => {
        await settle()
        const sheet = new CSSStyleSheet()
        if (lettering) sheet.replaceSync(`main * { letter-spacing: ${lettering}em !important }`)
        document.adoptedStyleSheets.push(sheet)
        for (const name of presses) {
          await press(name)
          await settle()
        }
      }, { presses, lettering })
    },

    // Scrolls as far as the button's middle stays in view, times `share`, and returns that spot.
    aimAt: (name, share) => tab.run(({ name, share }) => {
      function middle() {
        const { x, y, width, height } = named(name).getBoundingClientRect()
        return { x: x + width / 2, y: y + height / 2 }
      }

      const down = middle().y + scrollY
      const least = Math.max(0, down + 10 - innerHeight)
      scrollTo(0, least + share * (down - 10 - least))
      return middle()
    }, { name, share }),

    // Returns the name of the button that was there, if there was one outside a dialog or a menu.
    async click({ x, y }) {
      const name = await tab.run(({ x, y }) => {
        const button = document.elementFromPoint(x, y).closest("button:not(dialog *, [role=menu] *)")
        return button && nameOf(button)
      }, { x, y })
      for (const type of ["mousePressed", "mouseReleased"]) {
        await tab.send("Input.dispatchMouseEvent", { type, x, y, button: "left", clickCount: 1 })
      }

      await tab.run(() => settle())
      return name
    },
  }
}
