Zoom in with <kbd>Ctrl</kbd>+<kbd>+</kbd>.
Open the settings with <kbd>Ctrl/⌘+,</kbd>.
Comment a line with <kbd>C-k C-c</kbd>.
Debug with <kbd>F5</kbd>.
Paste with <kbd>Shift+Insert</kbd>.
Follow a link with <kbd>Ctrl+Click</kbd>.
