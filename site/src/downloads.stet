// Hands a file to the browser. A screen that imported `browser` for this couldn't have its tests
// run alone, since Stet would then take it for a page of its own.
import browser

pub fn offer(text: Str, name: Str) { Files.download(File([text], name)) }
