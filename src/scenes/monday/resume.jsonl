{"records_sha256":"ac143112498abf03eeb56ab59f329df280b5bb3659ac91f5f05c3c4044ba435c","account_sha256":"9fa3677f1df66a25006e58a623008cce7874551e1203fe521be0858603d65bfb","run":{"address":{"salt":"3b1d12cae0105b7d3c550354a9ed9e32","digest":"932b5653a32bc054b3f5c54bbc67ed44b751c9d643e3a06ead53fad112ecd44d"},"dates":{"first":1600000000,"last":1600000000},"is_for_everyone":false,"cap":4,"fields":[{"name":"score","values":{"numbers":{"first":0,"last":3}}}]},"windows":[{"count":6,"was_split":true,"was_steady":true,"left_out":[],"paged":[],"carried":["1"]},{"count":6,"was_split":true,"was_steady":true,"left_out":[],"paged":[],"carried":[]},{"count":3,"was_split":false,"was_steady":true,"left_out":["fraction"],"paged":["2","3"],"carried":[]},{"count":3,"was_split":false,"was_steady":true,"left_out":["no_id"],"paged":["4","5"],"carried":[]}]}
"ef93ee95309caad256a2572f1ae090c0590b7d1d2c4953e140979b36e442a4cc"
