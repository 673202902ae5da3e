<style>
  :root { color-scheme: light dark }
  body { max-width: 38em; margin: 2em auto; padding: 0 1em; font: 1.1em/1.55 Georgia, serif }
  h2 { margin-top: 2.5em }
  .text { white-space: pre-wrap; overflow-wrap: anywhere }
  .notice { padding: .6em 1em; border-left: 4px solid #d90; background: #d902 }
  details { margin-top: 1.5em; font: .85em/1.45 system-ui, sans-serif }
  .comment { margin-top: .8em; padding-left: .8em; border-left: 2px solid #8886 }
  .depth-1 { margin-left: 1.5em }
  .depth-2 { margin-left: 3em }
  .depth-3 { margin-left: 4.5em }
  .depth-4 { margin-left: 6em }
</style>
