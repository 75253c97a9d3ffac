.total { display: grid; gap: 0.75rem }
.total .stats { grid-template-columns: repeat(auto-fit, minmax(8rem, 1fr)); gap: 0.75rem }
.total dd { font-size: 1.4rem }
.firms :global(th) { white-space: normal }
