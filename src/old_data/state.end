
2297508687 20595 35 2 5188
