.product { padding: .25rem .6rem; line-height: 1.3; overflow-wrap: anywhere }
.product small { display: block }
