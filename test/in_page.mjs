// These run in the page, and not in Node. Any function that's given to `Tab.run` can call them.

// A neighbor's button goes by the name in bold.
export function nameOf(button) {
  return button.ariaLabel ?? (button.querySelector("strong") ?? button).textContent.trim();
}

export function buttonNamed(name) {
  return [...document.querySelectorAll("button")].find((button) => nameOf(button) === name);
}

// A canvas's context, from which to read the pixels of what `Tab.picture` gave.
export async function decoded(png) {
  const picture = await createImageBitmap(new Blob([Uint8Array.fromBase64(png)]));
  const pen = new OffscreenCanvas(picture.width, picture.height).getContext("2d");
  pen.drawImage(picture, 0, 0);
  return pen;
}
